// What a person can set and do. The page's fields are tied to the Controls, and the world both
// reads and moves them.
import shading { Vec2 }
import ./pieces { Kind }
import ./weather { Weather }

pub type Tool = wind | build(Kind) | chip | remove

pub data Controls { weather: Weather = Weather {}, tool: Tool = :wind }

// A drag across the scene, from where it began to where the pointer is.
pub data Stroke { from: Vec2, to: Vec2 }

pub type Order = drag(Stroke) | finish(Stroke) | cancel | start_over
