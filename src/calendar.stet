// Converts between day numbers and Gregorian dates.
import time
import ./wheels { Day }

// Where 0001-01-01 falls in the library's count of days, which starts from 1970.
const first_day_number = -719_162

// Reads a date such as 1969-07-20. Returns none if the calendar doesn't have it.
pub fn parse(text: Str) -> Day? {
  date = try time.Date.parse(text)
  Day.of(date.day_number() - first_day_number)
}

pub fn date_of(day: Day) -> time.Date { time.Date.from_day_number(day + first_day_number) }

// Every day can be typed.
pub proof fn date_reads_back(day: Day) { claim parse("{date_of(day)}") == day }

// A day is printed as the very date that was typed for it.
pub proof fn typed_date_is_printed(text: Str) {
  claim if parse(text) is some(day) { "{date_of(day)}" == text }
}

// The calendar runs from 0001-01-01 to 9999-12-31, a day at a time.
pub proof fn calendar_has_every_date(day: Day) {
  claim parse("0001-01-01") == 0 and parse("9999-12-31") == 3_652_058
  claim date_of(day).day_number() == date_of(0).day_number() + day
}

test parse {
  "0001-01-01"  => 0
  "1969-07-20"  => 718_997
  "2000-02-29"  => 730_178
  "9999-12-31"  => 3_652_058
  "0000-12-31"  => none
  "10000-01-01" => none
  "1900-02-29"  => none
  "tomorrow"    => none
}

test "a day's date reads back as that day" (day: Day) { expect parse("{date_of(day)}") == day }
