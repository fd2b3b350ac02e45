fn on(text: Str) -> Date { Date.read(text) else panic("that's a date") }

fn period_of(span: Span, date: Str) -> Text {
  period = span.period(on(date))
  "{period.from} {period.to}"
}

test period_of {
  :day, "2026-11-14"     => "2026-11-14 2026-11-14"
  :month, "2026-11-14"   => "2026-11-01 2026-11-30"
  :month, "2024-02-29"   => "2024-02-01 2024-02-29"
  :quarter, "2026-01-01" => "2026-01-01 2026-03-31"
  :quarter, "2026-06-30" => "2026-04-01 2026-06-30"
  :quarter, "9999-12-31" => "9999-10-01 9999-12-31"
}

fn months_of(season: Season) -> List<Int> {
  List.filled_by(12, i => i + 1).filter(month => Month.of(month) is some(it) and season.has(it))
}

test months_of {
  Season { from: 3, to: 5 }  => [3, 4, 5]
  Season { from: 11, to: 2 } => [1, 2, 11, 12]
  Season { from: 7, to: 7 }  => [7]
}

test "a season overlaps a quarter that it lies inside" {
  november = Season { from: 11, to: 11 }
  expect november.overlaps(Span.quarter.period(on("2026-10-01")))
  expect not november.overlaps(Span.month.period(on("2026-10-31")))
}
