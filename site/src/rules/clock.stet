// The board counts in whole minutes, and a visiting day never runs past midnight.

pub const last_minute = 24 * 60 - 1

// A time of day, as the minutes since midnight.
pub type Minute = Int where 0 <= it <= last_minute

// Writes a time of day on the 24-hour clock.
pub fn time(minute: Int) -> Text {
  shown = max(minute, 0)
  "{(shown / 60).zero_pad(2)}:{(shown % 60).zero_pad(2)}"
}

// Writes a length of time, in hours once it reaches one.
pub fn span(minutes: Int) -> Text {
  match (minutes / 60, minutes % 60) {
    (0, rest) => "{rest} min"
    (hours, 0) => "{hours} h"
    (hours, rest) => "{hours} h {rest} min"
  }
}

expect [0, 545, 1439].map(time) == ["00:00", "09:05", "23:59"]
expect [0, 59, 60, 135].map(span) == ["0 min", "59 min", "1 h", "2 h 15 min"]
