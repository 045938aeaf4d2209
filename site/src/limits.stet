// The limits on a night's winds, whether the game made it up or a person set it. Links that have
// been sent were made within these, so narrowing one would call some of them damaged. Claims spell
// these numbers out, as does the `where` on a Wind, so that a slip here is caught.

pub const fewest_winds = 2

// The page has a color for each of this many layers.
pub const most_winds = 4

// A night that a person set isn't played unless this many of its winds are asked about. night.stet
// has how much ice that takes.
pub const fewest_questions = 2

// Two winds that were closer than this many degrees would leave layers that look like one.
pub const closest_winds = 40

// The horizon is this many degrees from overhead. No wind of a night is lower, and so no guess is.
pub const horizon_tilt = 90

// How many seconds a person can set a wind to blow for.
pub const shortest_wind = 1
pub const longest_wind = 10
