// The rules count in whole numbers, so that a game always plays out in exactly the same way.
// Lengths are in micrometers, and times are in ticks.

pub const per_cm = 10_000
pub const ticks_per_second = 50

pub fn in_cm(length: Int) -> F64 { F64(length) / F64(per_cm) }

pub fn in_seconds(ticks: Int) -> F64 { F64(ticks) / F64(ticks_per_second) }
