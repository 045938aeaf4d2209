// The mountain with what's built on it, and the weather passing over them.
import random { Rng }
import ./air { Air }
import ./ground
import ./pieces { Piece }
import ./plumage { Plumage }
import ./storm { Storm, grew_in }
import ./weather { Weather }

pub type Scene {
  pub readonly storm: Storm,
  pub readonly pieces: List<Piece>,
  pub readonly plumage: Plumage,
  air: Air,
  rng: Rng,
}

pub fn Scene.new(take pieces: List<Piece>, seed: Int) -> Scene {
  var storm = Storm()
  _ = storm.fill(pieces.flat_map(piece => piece.cells()), :built)
  _ = storm.fill(ground.cells(), :rock)
  Scene { air: Air(storm.summit), storm, pieces, plumage: Plumage(), rng: random.new(seed) }
}

pub fn Scene.tick(edit self, weather: Weather) {
  claim grew_in(weather.wind, old @storm.summit.crystals, @storm.summit.crystals)

  @air.follow(@storm.summit)
  for droplet in weather.arrivals(edit @rng) { @storm.release(droplet) }
  drag = weather.drag()
  @storm.blow(weather.wind, droplet => weather.steer(droplet, @air, drag))
  @plumage.grow(@storm.summit.crystals)
}
