// Periods that dates are blurred to, and breeding seasons.
import json { Json }
import time { Date, Month }

// A run of days within one year. It includes both ends.
pub data Period is Json { from: Date, to: Date }
  where from.year == to.year and from.month <= to.month

pub fn Period.has(self, date: Date) -> Bool { @from <= date <= @to }

// Each span's periods divide those of the next, which is why a week isn't one.
pub type Span = day | month | quarter

// The period that a date is in.
pub fn Span.period(self, date: Date) -> Period {
  claim result.has(date)
  claim if self is not :day {
    result.from.day == 1 and result.to.day == time.days_in_month(date.year, result.to.month)
  }

  claim result.to.month - result.from.month == if self is :quarter { 2 } else { 0 }

  match self {
    :day => Period { from: date, to: date }
    :month => whole_months(date.year, date.month, date.month)
    :quarter => {
      last = date.month.round_up(3)
      whole_months(date.year, last - 2, last)
    }
  }
}

fn whole_months(year: time.Year, first: Month, last: Month) -> Period {
  Period {
    from: Date { year, month: first, day: 1 },
    to: Date { year, month: last, day: time.days_in_month(year, last) },
  }
}

// Whole months of every year, including both ends. Most run over the new year, as from 9 to 2 does.
pub data Season is Json { from: Month, to: Month }

pub fn Season.has(self, month: Month) -> Bool {
  // Counting on from its first month, you reach this one no later than its last.
  claim result == ((month - @from).floor_mod(12) <= (@to - @from).floor_mod(12))

  if @from <= @to { @from <= month <= @to } else { month >= @from or month <= @to }
}

pub fn Season.overlaps(self, period: Period) -> Bool {
  claim result == any month in period.from.month..=period.to.month { @has(month) }

  prove @has(@from)
  @has(period.from.month) or period.from.month <= @from <= period.to.month
}
