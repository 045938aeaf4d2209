// A night that passes in secret, and the layers of ice that its winds leave.
import ./droplet { longest_flight }
import ./grid { Bearing, Cell }
import ./scene { Scene }
import ./spans { Span }
import ./storm { ends_within }
import ./summit { Crystal }
import ./weather { Weather }

// One wind, and how many ticks it brings fog for.
pub data Spell { wind: Bearing, ticks: u16 }

// The crystals that one spell left, which are numbered from `from` up to `to`.
pub data Layer { wind: Bearing, from: Size, to: Size } where from <= to

pub fn Layer.span(self) -> Span { Span { from: @from, to: @to } }

// It takes this many crystals to cover one side of a sculpture in short feathers.
pub const fewest_visible = 500

// The middle of the scene, above the ground, which a window of any shape shows. It begins at one
// of these cells, and ends just before the other.
pub const middle_from = Cell { x: 240, y: 120 }
pub const middle_to = Cell { x: 480, y: 350 }

pub fn is_in_the_middle(cell: Cell) -> Bool {
  middle_from.x <= cell.x < middle_to.x and middle_from.y <= cell.y < middle_to.y
}

pub fn is_visible(ice: [Crystal]) -> Bool {
  claim result == (ice.count(one => 240 <= one.cell.x < 480 and 120 <= one.cell.y < 350) >= 500)

  ice.count(crystal => is_in_the_middle(crystal.cell)) >= fewest_visible
}

// A layer is fair to ask about if it's there to be seen, and all of it froze in the wind it names.
pub spec fn Layer.is_fair(self, crystals: [Crystal]) -> Bool {
  @to <= crystals.size
    and is_visible(crystals[@from..@to])
    and every k in @from..@to { crystals[k].wind == @wind }
}

// `spell` is the number of the one that's blowing. It has blown for `ticks`, and its ice begins at
// `first_crystal`.
pub type Night {
  pub readonly scene: Scene,
  pub readonly layers: List<Layer> = [],
  pub readonly spells: List<Spell>,
  spell: Size = 0,
  ticks: Int = 0,
  first_crystal: Size,
}
  claim every layer in @layers { layer.is_fair(@scene.storm.summit.crystals) }
  claim @first_crystal <= @scene.crystal_count()
  claim every k in @first_crystal..@scene.crystal_count() {
    @spell < @spells.size and @scene.storm.summit.crystals[k].wind == @spells[@spell].wind
  }
  // No spell has two layers, and no crystal is in two.
  claim @layers.size <= @spell <= @spells.size
  claim every layer in @layers { layer.from < layer.to <= @first_crystal }
  claim every later in 0..@layers.size {
    every earlier in 0..later { @layers[earlier].to <= @layers[later].from }
  }
  // Each spell begins in clear air, so its ice has no droplet that another wind brought.
  claim if @ticks == 0 { @scene.storm.aloft.is_empty() }
  // Once its fog stops coming, the air clears within the longest flight.
  claim if @spells.get(@spell) is some(blowing) {
    time_left = blowing.ticks + longest_flight - @ticks
    @ticks >= 0 and time_left > 0 and ends_within(@scene.storm.aloft, time_left)
  } else {
    @ticks == 0
  }

pub fn Night.new(take scene: Scene, take spells: List<Spell>) -> Night {
  proved require scene.storm.aloft.is_empty()
  claim result.spells == spells and result.spell == 0 and result.ticks == 0

  Night { first_crystal: scene.crystal_count(), scene, spells }
}

pub fn Night.is_over(self) -> Bool { @spell >= @spells.size }

// The night can't go on for more ticks than this.
pub spec fn Night.ticks_left(self) -> Int {
  claim if @is_over() { result == 0 } else { result > 0 }

  @spells[@spell..].sum(spell => spell.ticks + longest_flight) - @ticks
}

// Two nights have spells of the same lengths, and are as far through them. Their winds may differ.
pub spec fn Night.is_in_step_with(self, other: Night) -> Bool {
  @spell == other.spell
    and @ticks == other.ticks
    and @spells.size == other.spells.size
    and every k, spell in @spells { spell.ticks == other.spells[k].ticks }
}

// This is only a rough figure, since nobody knows how long a wind's last droplets will take.
pub fn Night.percent_done(self) -> Int {
  spell = @spells.get(@spell) else return 100
  (@spell * 100 + min(@ticks * 100 / (Int(spell.ticks) + 200), 100)) / @spells.size
}

// How many of the spells so far left too little in the middle to be asked about.
pub fn Night.unasked_count(self) -> Int { @spell - @layers.size }

// Those of the first `count` crystals that are in no layer. They're drawn gray.
pub fn Night.unasked_ice(self, count: Size) -> List<Span> {
  spans.gaps(@layers.map(layer => layer.span()), count)
}

pub fn Night.tick(edit self) {
  // Every night ends, and then nothing changes.
  claim if old @is_over() { identical(self, old self) } else { @ticks_left() < old @ticks_left() }

  // No ice is lost in the night.
  claim (old @scene.storm.summit.crystals).is_prefix_of(@scene.storm.summit.crystals)

  // The spells blow in turn, and each brings fog for all of its time.
  claim @spells == old @spells
  claim Scene.tick.calls.size == if old @is_over() { 0 } else { 1 }
  claim before Scene.tick(_, blowing) {
    (old @spells).get(old @spell) is some(planned)
      and blowing.wind == planned.wind
      and (blowing.wetness > 0) == (old @ticks < planned.ticks)
  }

  claim if not old @is_over() and @spell == old @spell {
    @ticks == old @ticks + 1 and @layers == old @layers and @first_crystal == old @first_crystal
  }

  claim if @spell != old @spell {
    @spell == old @spell + 1 and @ticks == 0 and old @ticks >= @spells[old @spell].ticks
  }

  // A spell that ends gets a layer of all its ice if, and only if, that's visible. The earlier
  // layers are kept.
  claim if @spell != old @spell {
    (from, to) = (old @first_crystal, @scene.crystal_count())
    @first_crystal == to
      and if is_visible(@scene.storm.summit.crystals[from..]) {
        @layers == old @layers + [Layer { wind: @spells[old @spell].wind, from, to }]
      } else {
        @layers == old @layers
      }
  }

  spell = @spells.get(@spell) else return

  // The droplets are heavy, so that they fly straight and the feathers point true.
  is_foggy = @ticks < spell.ticks
  @scene.tick(Weather {
    wind: spell.wind,
    wetness: if is_foggy { 100 } else { 0 },
    coarseness: 100,
  })

  @ticks += 1

  // A wind keeps blowing until its last droplet has gone, so that none lands in the next layer.
  if is_foggy or not @scene.storm.aloft.is_empty() { return }
  layer = Layer { wind: spell.wind, from: @first_crystal, to: @scene.crystal_count() }
  if is_visible(@scene.storm.summit.crystals[layer.from..layer.to]) { @layers.push(layer) }
  (@spell, @ticks, @first_crystal) = (@spell + 1, 0, layer.to)
}

// A frame moves about this many droplets of a night, so that the page stays lively.
const droplets_per_frame = 24_000

// What a tick costs, in droplets. The air takes about as long to move as 500 of them.
fn Night.effort(self) -> Int { @scene.storm.aloft.size + 500 }

// Moves the night on by one frame's worth of work.
pub fn Night.work(edit self) {
  // Each frame brings the morning nearer, and then nothing changes.
  claim if old @is_over() { identical(self, old self) } else { @ticks_left() < old @ticks_left() }
  claim @spells == old @spells and (old @layers).is_prefix_of(@layers)

  var done = 0
  while done < droplets_per_frame and not @is_over() {
    @tick()
    done += @effort()
  }
}
