// The party goes on past midnight, so the celebration's day runs from five in the morning.
import ./shot { Seconds }

pub const day = 24 * 3600

pub const dawn = 5 * 3600

pub fn since_dawn(time: Seconds) -> Seconds { (time % day + day - dawn) % day }

// The day that a time belongs to, counted from 1970.
pub fn day_of(time: Seconds) -> Size { max(time - dawn, 0) / day }

// A time that was read without a date is on day 0, until it's given one.
pub fn is_undated(time: Seconds) -> Bool { day_of(time) == 0 }
