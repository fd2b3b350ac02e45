// All that's saved of a held sighting, which is no more than its public version.
import time { Date }
import ./dates { Period }
import ./places { Point }
import ./policy { Policy }
import ./protections { Level, Occurrence, level_for }
import ./sightings { View }
import ./taxa { Tree }

// It gives a cell by its south-west corner, and a period by its first day.
pub data Record { taxon: Text, level: Level, corner: Point, first_day: Date }
  where level is not :exact

// Returns none for an exact version, which is never saved.
pub fn record_of(view: View) -> Record? {
  if view.level is :exact { return none }
  corner = Point { lat: view.area.south, lon: view.area.west }
  Record { taxon: view.taxon.name, level: view.level, corner, first_day: view.period.from }
}

pub fn Record.period(self) -> Period { @level.span.period(@first_day) }

// Returns none if its taxon has left the tree.
fn Record.occurrence(self, tree: Tree) -> Occurrence? {
  Occurrence { taxon: try tree.find(@taxon), place: @corner, date: @first_day }
}

// Returns none if its taxon has left the tree.
pub fn Record.view(self, tree: Tree) -> View? { sightings.blur_to(try @occurrence(tree), @level) }

// The record at the stricter of its own level and this policy's, or none if its taxon has gone. A
// stricter protection takes in whole cells and periods, so the corner and the first day can stand
// for the real place and date.
pub fn Record.under(self, policy: Policy) -> Record? {
  seen = try @occurrence(policy.tree)
  level = level_for(policy.protections, seen, :public)
  if @level.is_at_least(level) { self } else { record_of(sightings.blur_to(seen, level)) }
}

// The saved records that the present policy blurs more, and what it makes of each. They're found
// once, at startup, since that takes a pass over all the protections for each record. Whatever is
// saved later already follows this policy.
pub type Revisions { stricter: Map<Record, Record> }

pub fn Revisions.new(saved: [Record], policy: Policy) -> Revisions {
  var stricter = Map<Record, Record>()
  for record in Set.of(saved) {
    if record.under(policy) is some(revised) and revised != record { stricter[record] = revised }
  }

  Revisions { stricter }
}

pub fn Revisions.apply(self, record: Record) -> Record { @stricter.get(record) else record }

pub fn in_release_order(records: [Record]) -> List<Record> {
  records.sorted_by(record => {
    period = record.period()
    (period.from, period.to, record.taxon[..], record.corner.lat, record.corner.lon)
  })
}
