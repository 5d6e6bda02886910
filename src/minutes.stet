// Bulletins are stamped to the minute, so that's the unit of all times here.
import error

// A count of minutes since the start of 1970, in UTC.
pub type Minute = Int

// Rounds down, so 06:00:59 is still on time for 06:00.
pub fn minute_of(moment: Moment) -> Minute { moment.seconds().floor_div(60) }

pub fn moment_of(minute: Minute) -> Moment { Moment.from_seconds(minute * 60) }

pub fn check_not_future(minute: Minute, now: Minute) {
  if minute > now {
    fail error.bad_request("That time is in the future.", "in_the_future")
  }
}
