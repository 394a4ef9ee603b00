// The depot's own clock, which has nothing to do with the machine's.

pub const step = 10  // The depot moves on by this many seconds at a time.
pub const minute = 60
pub const hour = 60 * minute
pub const day = 24 * hour

// Seconds since the midnight that began day 1.
pub type Time = Int

// Seconds since midnight.
pub type TimeOfDay = Int where 0 <= it < day and it % minute == 0

// Reads a time such as 06:30.
pub fn parse_time_of_day(word: Str) -> TimeOfDay? {
  if word.size != 5 or word[2] != ':' { return none }
  hours = try word.bytes[..2].parse_digits(10)
  minutes = try word.bytes[3..].parse_digits(10)
  if hours >= 24 or minutes >= 60 { return none }
  hours * hour + minutes * minute
}

// Returns the first time after `now` at which the clock shows `wanted`.
pub fn next(wanted: TimeOfDay, now: Time) -> Time {
  today = now - now % day + wanted
  if today > now { today } else { today + day }
}

// Half past six on day 2 is 2/06:30:00.
pub fn label(time: Time) -> Text {
  parts = [time % day / hour, time % hour / minute, time % minute]
  "{time / day + 1}/{parts.map(part => part.zero_pad(2)).join(":")}"
}

expect parse_time_of_day("23:59") == day - minute
expect parse_time_of_day(each("24:00", "06:60", "6:30", "06.30", "-1:30", "06:30:00")) is none
expect label(day + 6 * hour + 30 * minute + step) == "2/06:30:10"
expect next(6 * hour, 22 * hour) == day + 6 * hour
expect next(6 * hour, day + hour) == day + 6 * hour
expect next(6 * hour, 6 * hour) == day + 6 * hour
