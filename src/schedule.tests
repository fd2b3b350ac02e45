import time { Date }
import ./dates { Span }

fn moment(text: Str) -> Moment { time.parse(text) else panic("that's a time") }

fn next_release(every_seconds: Interval, now: Str) -> Text {
  time.format(Hold { days: 0, every_seconds }.next_release(moment(now)))
}

test next_release {
  86_400, "2027-03-01T23:59:59.999Z" => "2027-03-02T00:00:00.000Z"
  86_400, "2027-03-02T00:00:00Z"     => "2027-03-03T00:00:00.000Z"
  604_800, "2027-03-01T09:00:00Z"    => "2027-03-04T00:00:00.000Z"  // 1970 began on a Thursday.
  7, "1970-01-01T00:01:00Z"          => "1970-01-01T00:01:03.000Z"
  1, "2027-03-01T09:00:00.5Z"        => "2027-03-01T09:00:01.000Z"
}

test "a sighting falls due at the midnight that ends its period and its days" {
  cases: List<(Span, Str, Days, Str)> = [
    (:day, "2027-03-01", 0, "2027-03-02"),
    (:day, "2027-03-01", 7, "2027-03-09"),
    (:month, "2028-02-01", 0, "2028-03-01"),
    (:quarter, "2027-01-01", 7, "2027-04-08"),
    (:quarter, "2027-12-31", 365, "2028-12-31"),
    (:day, "1969-12-30", 0, "1969-12-31"),
  ]
  for (span, date, days, due_date) in cases {
    hold = Hold { days, every_seconds: 1 }
    period = span.period(Date.read(date) else panic("that's a date"))
    midnight = moment("{due_date}T00:00:00Z")
    expect hold.is_due(period, midnight) and not hold.is_due(period, midnight - 1s)
  }
}
