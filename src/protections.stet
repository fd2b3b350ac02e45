// Decides how much to blur a sighting for an audience.
import json { Json }
import time { Date }
import ./dates { Season, Span }
import ./places { Area, Grid, Point }
import ./taxa { Taxon }

pub type Audience = public | rangers

// From the least strict to the most. Place and date share one scale, because if they were blurred
// separately, a vague date beside a large cell could show that a small site was the reason for it.
pub table Level | grid: Grid    | span: Span {
  exact         | :millionth    | :day
  local         | :hundredth    | :day
  district      | :tenth        | :month
  region        | :whole_degree | :quarter
}

pub Level is Json

pub fn Level.is_at_least(self, other: Level) -> Bool { Int(self) >= Int(other) }

pub data Levels is Json { public: Level, rangers: Level }
  where public.is_at_least(rangers), "can't be stricter for rangers than for the public"

pub fn Levels.of_audience(self, audience: Audience) -> Level {
  match audience {
    :public => @public
    :rangers => @rangers
  }
}

// What was seen, where and when. Nothing else about a sighting affects its blur.
pub data Occurrence { taxon: Taxon, place: Point, date: Date }

// With no taxon, season or site, it covers all taxa, all year or everywhere.
pub data Protection {
  blur: Levels,
  taxon: Taxon? = none,
  season: Season? = none,
  site: Area? = none,
}

// What the policy's author asked for. `applies` has to include all of this.
pub spec fn Protection.covers(self, seen: Occurrence) -> Bool {
  (if @taxon is some(taxon) { seen.taxon.is_within(taxon) })
    and (if @season is some(season) { season.has(seen.date.month) })
    and (if @site is some(site) { site.has(seen.place) })
}

// A protection applies to every cell and period of its own level that it touches. If it stopped at
// the site's edge, a blurred sighting would be known to be inside the site, however large its cell.
fn Protection.applies(self, seen: Occurrence, audience: Audience) -> Bool {
  claim if @covers(seen) { result }

  level = @blur.of_audience(audience)
  (@taxon is not some(taxon) or seen.taxon.might_be(taxon))
    and (@season is not some(season) or season.overlaps(level.span.period(seen.date)))
    and (@site is not some(site) or site.overlaps(level.grid.cell(seen.place)))
}

pub fn level_for(protections: [Protection], seen: Occurrence, audience: Audience) -> Level {
  // The strictest protection wins, and nothing is blurred without one.
  claim every protection in protections {
    if protection.covers(seen) or protection.applies(seen, audience) {
      result.is_at_least(protection.blur.of_audience(audience))
    }
  }

  claim result is :exact or any protection in protections {
    protection.applies(seen, audience) and result == protection.blur.of_audience(audience)
  }

  var strictest = Level.exact
  for protection in protections {
    level = protection.blur.of_audience(audience)
    if not strictest.is_at_least(level) and protection.applies(seen, audience) { strictest = level }
  }

  strictest
}

pub proof fn a_group_is_protected_like_each_member(
  protections: [Protection],
  member: Occurrence,
  group: Taxon,
  audience: Audience,
) {
  require member.taxon.is_within(group)

  claim level_for(protections, Occurrence { ..member, taxon: group }, audience)
    .is_at_least(level_for(protections, member, audience))
}

pub proof fn the_public_never_sees_more_than_rangers(protections: [Protection], seen: Occurrence) {
  claim level_for(protections, seen, :public).is_at_least(level_for(protections, seen, :rangers))
}

pub proof fn a_stricter_level_is_the_same_across_a_cell(
  protections: [Protection],
  seen: Occurrence,
  other: Occurrence,
  level: Level,
) {
  require other.taxon == seen.taxon
  require level.grid.cell(seen.place).has(other.place)
    and level.span.period(seen.date).has(other.date)

  claim max(Int(level), Int(level_for(protections, seen, :public)))
    == max(Int(level), Int(level_for(protections, other, :public)))
}
