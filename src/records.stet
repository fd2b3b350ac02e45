// All that's saved of a held sighting, which is no more than its public version.
import time { Date }
import ./dates { Period }
import ./places { Point }
import ./protections { Level, Occurrence }
import ./sightings { View }
import ./taxa { Tree }

// It gives a cell by its south-west corner, and a period by its first day.
pub data Record { taxon: Text, level: Level, corner: Point, first_day: Date }
  where level is not :exact

// Returns none for an exact version, which is never saved.
pub fn record_of(view: View) -> Record? {
  if view.level is :exact { return none }
  corner = Point { lat: view.area.south, lon: view.area.west }
  Record { taxon: view.taxon.name, level: view.level, corner, first_day: view.period.from }
}

pub fn Record.period(self) -> Period { @level.span.period(@first_day) }

// Returns none if its taxon has left the tree.
fn Record.occurrence(self, tree: Tree) -> Occurrence? {
  Occurrence { taxon: try tree.find(@taxon), place: @corner, date: @first_day }
}

// Returns none if its taxon has left the tree.
pub fn Record.view(self, tree: Tree) -> View? { sightings.blur_to(try @occurrence(tree), @level) }

pub fn in_release_order(records: [Record]) -> List<Record> {
  records.sorted_by(record => {
    period = record.period()
    (period.from, period.to, record.taxon[..], record.corner.lat, record.corner.lon)
  })
}
