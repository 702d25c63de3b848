// Times, in whole minutes on the one clock that all the input files use.
import time

const minutes_per_day = 24 * 60

// Counted from the start of 1970. The range is the calendar's, which is the years 0 to 9999.
pub const first_minute = -719_528 * minutes_per_day
pub const last_minute = 2_932_897 * minutes_per_day - 1
pub type Minute = Int where first_minute <= it <= last_minute

// A length of time. Nothing lasts longer than the calendar does.
pub type Minutes = Int where 0 <= it <= 3_652_425 * minutes_per_day

// Reads a time such as "2027-01-06 08:30", which may have a T in place of the space, and :00
// seconds.
pub fn parse(text: Str) -> Minute? {
  has_zero_seconds = text.size == 19 and text.ends_with(":00")
  if not (text.size == 16 or has_zero_seconds) or text[10] is not ' ' | 'T' { return none }
  date = try time.Date.parse(text.bytes[..10])
  of_day = try time.TimeOfDay.parse(text.bytes[11..16])
  Minute.of(date.day_number() * minutes_per_day + of_day.hour * 60 + of_day.minute)
}

pub fn format(minute: Minute) -> Text {
  date = time.Date.from_day_number(minute.floor_div(minutes_per_day))
  of_day = minute.floor_mod(minutes_per_day)
  "{date} {(of_day / 60).zero_pad(2)}:{(of_day % 60).zero_pad(2)}"
}

expect parse("1970-01-02T01:05") == 1505
expect parse("1969-12-31 23:59") == -1
expect parse(each("", "08:30", "2027-02-29 08:30", "2027-01-06 24:00", "2027-01-06 08:30Z")) is none

test "a time reads back the same" (minute: Minute) { expect parse(format(minute)) == minute }

test "a time with seconds is that minute if they're :00, and is otherwise refused" (
  minute: Minute,
) {
  text = format(minute).replace(" ", each(" ", "T"))
  expect parse("{text}:00") == minute
  for second in 1..100 { expect parse("{text}:{second.zero_pad(2)}") is none }
  for ending in [":", ":0", ":000", ":00:00", ":00.0", ":00Z", ".00", " 00"] {
    expect parse("{text}{ending}") is none
  }
}
