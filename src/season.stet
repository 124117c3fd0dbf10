// The times of year at which a species flies.
import time

// A day of the year, as month * 100 + day, so that it means the same in a leap year.
type MonthDay = Int where 101 <= it <= 1231

// Both ends are included. If `last` comes before `first`, the period runs over the new year.
pub data Period { first: MonthDay, last: MonthDay }

// A species with two broods has two periods.
pub data Season { periods: List<Period> }

// Reads periods such as "04-15..06-15; 07-15..09-15".
pub fn parse(text: Str) -> Season? {
  var periods = List<Period>()
  for part in text.split(';') {
    (first, last) = part.cut_text("..")
    periods.push(Period { first: try parse_day(first), last: try parse_day(try last) })
  }

  Season { periods }
}

fn parse_day(text: Str) -> MonthDay? {
  month_day(try time.Date.parse("2000-{text.trim()}"))  // A leap year has every day.
}

fn month_day(date: time.Date) -> MonthDay { date.month * 100 + date.day }

pub fn Season.includes(self, date: time.Date) -> Bool {
  claim result == any period in @periods { period.covers(date) }

  day = month_day(date)
  @periods.any(period => if period.first <= period.last {
    period.first <= day <= period.last
  } else {
    day >= period.first or day <= period.last
  })
}

// The date is no further round the year from the period's start than the period's end is. Days are
// numbered from 101 to 1231, so a circle of 1300 holds them all in order, with January after
// December. Any larger circle would do as well.
pub spec fn Period.covers(self, date: time.Date) -> Bool {
  (date.month * 100 + date.day - @first).floor_mod(1300) <= (@last - @first).floor_mod(1300)
}

pub Season is Shown {
  fn text(self) -> Text {
    @periods.map(period => "{day_text(period.first)} to {day_text(period.last)}").join(" and ")
  }
}

fn day_text(day: MonthDay) -> Text { "{day % 100} {time.month_names[day / 100 - 1]}" }
