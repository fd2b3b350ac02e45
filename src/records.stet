// All that's saved of a held sighting, which is no more than its public version.
import time { Date }
import ./dates { Period }
import ./places { Latitude, Longitude, Point }
import ./policy { Policy }
import ./protections { Level, Occurrence, Protection, level_for }
import ./sightings { Sighting, View, blur }
import ./taxa { Tree }

// It gives a cell by its south-west corner, and a period by its first day.
pub data Record { taxon: Text, level: Level, corner: Point, first_day: Date }
  where level is not :exact and first_day == level.span.period(first_day).from

// Returns none for an exact version, which is never saved.
pub fn record_of(view: View) -> Record? {
  if view.level is :exact { return none }
  corner = Point { lat: view.area.south, lon: view.area.west }
  Record { taxon: view.taxon.name, level: view.level, corner, first_day: view.period.from }
}

pub fn Record.period(self) -> Period { @level.span.period(@first_day) }

// Returns none if its taxon has left the tree.
fn Record.occurrence(self, tree: Tree) -> Occurrence? {
  Occurrence { taxon: try tree.find(@taxon), place: @corner, date: @first_day }
}

// Returns none if its taxon has left the tree.
pub fn Record.view(self, tree: Tree) -> View? { sightings.blur_to(try @occurrence(tree), @level) }

// The record at the stricter of its own level and this policy's, or none if its taxon has gone. A
// stricter protection takes in whole cells and periods, so the corner and the first day can stand
// for the real place and date.
pub fn Record.under(self, policy: Policy) -> Record? {
  seen = try @occurrence(policy.tree)
  level = level_for(policy.protections, seen, :public)
  if @level.is_at_least(level) { self } else { record_of(sightings.blur_to(seen, level)) }
}

// The saved records that the present policy blurs more, and what it makes of each. They're found
// once, at startup, since that takes a pass over all the protections for each record. Whatever is
// saved later already follows this policy.
pub type Revisions { stricter: Map<Record, Record> }

pub fn Revisions.new(saved: [Record], policy: Policy) -> Revisions {
  claim every record in saved {
    if record.under(policy) is some(revised) { result.apply(record) == revised }
  }

  claim every record: Record {
    if not saved.has(record) { result.apply(record) == record }
  }

  var stricter = Map<Record, Record>()
  for at, record in saved {
    invariant every other, revised in stricter {
      saved.has(other) and other.under(policy) == revised
    }

    invariant every other in saved[..at] {
      if other.under(policy) is some(revised) { revised == other or stricter.has(other) }
    }

    if record.under(policy) is some(revised) and revised != record { stricter[record] = revised }
  }

  Revisions { stricter }
}

pub fn Revisions.apply(self, record: Record) -> Record { @stricter.get(record) else record }

pub fn in_release_order(records: [Record]) -> List<Record> {
  claim is_permutation(result, records)
  claim every at in 1..result.size { not (result[at].sort_key() < result[at - 1].sort_key()) }

  records.sorted_by(record => record.sort_key())
}

fn Record.sort_key(self) -> (Date, Date, Str, Latitude, Longitude) {
  period = @period()
  (period.from, period.to, @taxon, @corner.lat, @corner.lon)
}

pub proof fn a_record_gives_back_the_version_that_was_held(
  sighting: Sighting,
  all: [Protection],
  tree: Tree,
) {
  spec view = blur(sighting, all, :public)

  require tree.find(view.taxon.name) is some(taxon) and view.taxon == taxon

  claim if record_of(view) is some(record) { record.view(tree) == view }
}

// It's as if the real place and date had been kept, and were blurred again.
pub proof fn a_record_takes_the_stricter_of_two_policies(
  seen: Occurrence,
  published: Level,
  policy: Policy,
) {
  spec present = level_for(policy.protections, seen, :public)
  spec stricter = if published.is_at_least(present) { published } else { present }

  require policy.tree.find(seen.taxon.name) is some(taxon) and seen.taxon == taxon

  claim if record_of(sightings.blur_to(seen, published)) is some(record) {
    record.under(policy) == record_of(sightings.blur_to(seen, stricter))
  }

  if record_of(sightings.blur_to(seen, published)) is some(record) {
    protections.a_stricter_level_is_the_same_across_a_cell(
      policy.protections,
      seen,
      Occurrence { ..seen, place: record.corner, date: record.first_day },
      published,
    )
  }
}

pub proof fn a_release_is_the_same_in_any_order(first: [Record], second: [Record]) {
  require is_permutation(first, second)

  claim in_release_order(first) == in_release_order(second)

  permutation_sorted(
    in_release_order(first),
    in_release_order(second),
    (one, other) => one.sort_key() < other.sort_key(),
  )
}
