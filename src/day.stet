// The room's days, which follow the clock in Amsterdam.
import time { Date }
import tzdata
import zone { Zone }

pub const amsterdam: Zone = tzdata.load("Europe/Amsterdam") else panic("tzdata has Amsterdam")

pub fn today(now: Moment) -> Date { amsterdam.to_local(now).date }
