// The days that people give for what they log.
import error
import time { Date }

// Returns the day that something happened, which is today unless it's given.
pub fn not_in_future(field: Str, given: Date?, today: Date) -> Date {
  day = given else today
  if day > today {
    fail error.with_field(error.bad_request("That day hasn't come yet."), field)
  }

  day
}
