// The game's time passes in ticks, whatever the screen's frame rate. Every clock that decides when
// something happens counts them, and its limit is written in terms of `second`. Claims and tests
// spell their numbers out, so that they'd notice a slip here.

pub const second = 480

// A tick's length in seconds, which is what the motion goes by.
pub const tick = 1.0 / F64(second)

// Less time than this in the air is only a hop, whether off the mitts or off the paper.
pub const shortest_flight = second * 3 / 10

// The mitts or the paper have caught the fish once they've borne it for longer than this.
pub const quickest_catch = second * 4 / 10
