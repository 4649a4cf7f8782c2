// The one time that everything is judged by, and that undated events and objections get.

// A change uses this too, since `tx.now` stands still when the clock is set back by up to a minute.
// Times are saved in whole milliseconds.
pub fn now() -> Moment { Clock.now().round_down(1ms) }
