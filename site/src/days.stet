// Days and runs of days. The rules count in day numbers, and only the screens deal in dates.
import json { Json }
import time

// A request can't be longer than a leap year, which also catches a mistyped year.
pub const max_span_days = 366

// Day 0 is January 1, 1970.
pub type Day = time.DayNumber

// The days that can be entered are from January 1, 2000 to December 31, 2999.
pub const earliest_day = 10_957
pub const latest_day = 376_199

// Monday is 0, and Sunday is 6.
pub type Weekday = Int where 0 <= it < 7

pub fn weekday(day: Day) -> Weekday { (day + 3).floor_mod(7) }

// Both ends are part of a span.
pub data Span is Json { first: Day, last: Day } where first <= last and last - first < max_span_days

pub fn Span.between(first: Day, last: Day) -> Span? {
  if first <= last and last - first < max_span_days { Span { first, last } } else { none }
}

pub fn Span.has(self, day: Int) -> Bool { @first <= day <= @last }

pub fn Span.contains(self, part: Span) -> Bool { @first <= part.first and part.last <= @last }

pub fn Span.overlaps(self, other: Span) -> Bool { @first <= other.last and other.first <= @last }

test "weekdays agree with the calendar" (date: time.Date) {
  expect weekday(date.day_number()) + 1 == date.weekday()
}

test "a span runs forward, for a year at most" {
  expect Span.between(5, 5) is not none and Span.between(0, 365) is not none
  expect Span.between(5, 4) is none and Span.between(0, 366) is none
}
