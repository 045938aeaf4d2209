// A night that a person has set: all that it takes to grow the same ice again.
import bytes { Bytes }
import ./compass { degrees_between }
import ./grid { Bearing }
import ./limits { closest_winds, fewest_winds, longest_wind, most_winds, shortest_wind }
import ./night { Night, Spell }
import ./scene { Scene, ticks_per_second }
import ./sketch { Sketch }

pub type Seconds = Int where shortest_wind <= it <= longest_wind

// It comes from the horizon or above, where a guess can reach it.
pub data Wind { from: Bearing, seconds: Seconds } where from <= 90 or from >= 270

// They're in the order that they blow.
pub type Winds = List<Wind> where fewest_winds <= it.size <= most_winds

// `seed` decides where each droplet comes in.
pub data Puzzle { sketches: List<Sketch>, winds: Winds, seed: Int }
pub Puzzle is Bytes

// The places in the list of the first two winds whose layers would look like one.
pub fn Puzzle.close_winds(self) -> (Size, Size)? {
  claim (result is none) == every later in 0..@winds.size {
    every earlier in 0..later {
      degrees_between(@winds[earlier].from, @winds[later].from) >= 40
    }
  }

  claim if result is some((earlier, later)) {
    earlier < later < @winds.size and degrees_between(@winds[earlier].from, @winds[later].from) < 40
  }

  for later, wind in @winds {
    for earlier in 0..later {
      if degrees_between(@winds[earlier].from, wind.from) < closest_winds {
        return (earlier, later)
      }
    }
  }

  none
}

pub fn Puzzle.spells(self) -> List<Spell> {
  claim result.size == @winds.size
  claim every k, wind in @winds {
    result[k].wind == wind.from and result[k].ticks == wind.seconds * 60
  }

  @winds.map(wind => Spell { wind: wind.from, ticks: u16(wind.seconds * ticks_per_second) })
}

// The night at its dusk. A trial and a friend's round both begin with this.
pub fn Puzzle.night(self) -> Night {
  claim result.spells == @spells() and result.layers.is_empty() and not result.is_over()

  Night(Scene(@sketches.map(one => one.piece()), @seed), @spells())
}
