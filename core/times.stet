// How operators measure time.

// A time, in microseconds since the network was made. It isn't a Duration, since a sum of those is
// clamped, and a wait that runs past the end of the clock's range must never finish.
pub type Time = Int

pub type Wait = Duration where it >= 0s
pub type Period = Duration where it > 0s
