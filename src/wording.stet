// How amounts are written in the report.
import time

const weekday_names: [Str; 7] = ["Mon", "Tue", "Wed", "Thu", "Fri", "Sat", "Sun"]

pub fn day(date: time.Date) -> Text { "{weekday_names[date.weekday() - 1]} {date}" }
pub fn duration(minutes: Int) -> Text { "{minutes / 60}h {(minutes % 60).zero_pad(2)}m" }
pub fn megabytes(amount: Int) -> Text { "{amount.with_commas()} MB" }

expect day(time.Date { year: 2027, month: 1, day: 10 }) == "Sun 2027-01-10"
expect duration(1505) == "25h 05m"
