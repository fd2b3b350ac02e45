// When releases happen, and when a held sighting falls due. All times are UTC.
import json { Json }
import ./dates { Period }

pub type Days = Int where 0 <= it <= 365
pub type Interval = Int where 1 <= it <= 604_800

// The policy's `hold`.
pub data Hold is Json { days: Days, every_seconds: Interval }

// The time of the last release that isn't after `now`.
pub fn Hold.latest_release(self, now: Moment) -> Moment {
  claim result.ms().floor_mod(@every_seconds * 1000) == 0
  claim result.ms() <= now.ms() < result.ms() + @every_seconds * 1000

  interval_ms = @every_seconds * 1000
  Moment.from_ms(now.ms().floor_div(interval_ms) * interval_ms)
}

pub fn Hold.next_release(self, now: Moment) -> Moment {
  @latest_release(now) + Duration.from_seconds(@every_seconds)
}

// True if the period, and `days` whole days after it, have ended by the time of this release.
pub fn Hold.is_due(self, period: Period, release: Moment) -> Bool {
  spec day_ms = 24 * 60 * 60 * 1000
  spec period_end_ms = (period.to.day_number() + 1) * day_ms
  claim result == (release.ms() >= period_end_ms + @days * day_ms)

  release >= period.to.start_of_day() + 24h * (1 + @days)
}
