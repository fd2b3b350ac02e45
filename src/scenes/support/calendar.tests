// Moves a scene's clock, which starts just after 09:00 UTC on 2027-03-01.
import time
import server/scenarios { checkpoint, move_clock, wait }
import ./clients { receive }

pub fn days_after(date: Str, days: Int) -> Text {
  "{time.Date.read(date)?.plus_days(days) else panic("that's a date")}"
}

// Sets the clock, and gives the server time to notice.
pub fn jump_to(date: Str, time_of_day: Str) {
  moment = time.parse("{date}T{time_of_day}Z") else panic("that's a time")
  move_clock(moment - Moment.from_ms(checkpoint().at) - 3s)
  wait(3s)
}

// What the public hears as this date begins. It has to have heard nothing until then.
pub fn release_of(date: Str) -> Text {
  jump_to(days_after(date, -1), "23:59:58.5")
  expect receive("public") == ""
  receive("public")
}
