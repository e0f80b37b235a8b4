// The announcement that a site is closing, and the extra visits that it calls for.
import time

// `announced` is in the daemon's own time, and `date` is the day of the closing, if that's known.
pub data Closing { announced: Moment, date: time.Date? }

// Each page of a closing site needs a visit after each of these times, however seldom it changes.
// `last_day` is 24 hours before the closing date begins in UTC.
pub data Calls { announced: Moment, last_day: Moment? }

// `ahead` is how far the daemon's own time is ahead of the date.
pub fn Closing.calls(self, ahead: Duration) -> Calls {
  Calls { announced: @announced, last_day: @date.map(date => date.start_of_day() - 24h + ahead) }
}

// The first call that a visit at this time came too early to answer.
pub fn Calls.first_after(self, visit: Moment) -> Moment? {
  if visit < @announced { return @announced }
  if @last_day is some(last_day) and visit < last_day { last_day } else { none }
}

pub fn Calls.is_last_day(self, moment: Moment) -> Bool {
  @last_day is some(start) and 0s <= moment - start < 24h
}
