// The one time that everything is judged by, and that undated events and objections get.

// A change uses this too, since `tx.now` stands still when the clock is set back by up to a minute.
// It's in whole milliseconds, though an event that the feed dates keeps its microseconds.
pub fn now() -> Moment { Clock.now().round_down(1ms) }
