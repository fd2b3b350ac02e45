// Points and areas, in WGS 84 degrees. Unlike New Zealand's own grid, those reach the Chatham
// Islands and the Kermadecs, which lie across the 180th meridian.
import json { Json }

pub type Degrees = Decimal(6)  // The last place is about 10 cm.
pub type Latitude = Degrees where -90 <= it <= 90
pub type Longitude = Degrees where -180 <= it <= 180

pub data Point is Json { lat: Latitude, lon: Longitude }
  where lat < 90 and lon < 180, "must have a lat below 90 and a lon below 180"

// An area includes its edges. If `west` is greater than `east`, it crosses the 180th meridian.
pub data Area is Json { south: Latitude, west: Longitude, north: Latitude, east: Longitude }
  where south <= north, "can't have its south above its north"

fn Area.spans_longitude(self, lon: Longitude) -> Bool {
  if lon == -180 and @east == 180 { return true }  // They're the same meridian.
  if @west <= @east { @west <= lon <= @east } else { lon >= @west or lon <= @east }
}

pub fn Area.has(self, point: Point) -> Bool {
  // Going east round the globe from the west edge, you reach the point no later than the east edge.
  spec full_turn = 360_000_000
  spec width = @east.units - @west.units + if @west > @east { full_turn } else { 0 }
  claim result
    == (@south <= point.lat <= @north
      and (point.lon.units - @west.units).floor_mod(full_turn) <= width)

  @south <= point.lat <= @north and @spans_longitude(point.lon)
}

pub fn Area.overlaps(self, other: Area) -> Bool {
  claim every point: Point {
    if @has(point) and other.has(point) { result }
  }

  // If they overlap, they share a corner made of the more northerly south and one of the wests.
  spec lat = max(@south, other.south)
  claim if result {
    lat <= @north
      and lat <= other.north
      and any lon in [@west, other.west] { @spans_longitude(lon) and other.spans_longitude(lon) }
  }

  @south <= other.north
    and other.south <= @north
    and (@spans_longitude(other.west) or other.spans_longitude(@west))
}

// True if the other way from one edge to the other is no longer, as it is when a small area's west
// and east have been swapped. From -180 to 180 is the right way to go all round the globe.
pub fn Area.goes_the_long_way(self) -> Bool {
  gap = @east - @west
  180 <= gap < 360 or -180 <= gap < 0 or gap == -360
}

// Fixed grids, so that many sightings at one nest can't be averaged to find it, as they could with
// random offsets. Each grid's cells divide those of the next. `step` is in millionths of a degree.
pub table Grid | step: Int {
  millionth    | 1
  hundredth    | 10_000
  tenth        | 100_000
  whole_degree | 1_000_000
}

// The cell that a point is in. It stops a millionth of a degree short of the next cell.
pub fn Grid.cell(self, point: Point) -> Area {
  claim result.has(point)
  claim (result.north - result.south).units + 1 == @step
  claim (result.east - result.west).units + 1 == @step

  south = point.lat.units.floor_div(@step) * @step
  west = point.lon.units.floor_div(@step) * @step
  Area {
    south: Degrees.units(south),
    west: Degrees.units(west),
    north: Degrees.units(south + @step - 1),
    east: Degrees.units(west + @step - 1),
  }
}
