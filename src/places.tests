import json

const arthurs_pass = Point { lat: -42.945123, lon: 171.565432 }
const rangatira = Point { lat: -44.345, lon: -176.175 }

test Grid.cell {
  :millionth, arthurs_pass => Area { south: -42.945123, west: 171.565432, north: -42.945123, east: 171.565432 }
  :hundredth, arthurs_pass => Area { south: -42.95, west: 171.56, north: -42.940001, east: 171.569999 }
  :tenth, arthurs_pass     => Area { south: -43, west: 171.5, north: -42.900001, east: 171.599999 }
  :whole_degree, rangatira => Area { south: -45, west: -177, north: -44.000001, east: -176.000001 }
}

test "a point on a grid line is in the cell to its north and east" {
  expect Grid.tenth.cell(Point { lat: -43, lon: -180 })
    == Area { south: -43, west: -180, north: -42.900001, east: -179.900001 }
}

test "an area can cross the 180th meridian" {
  new_zealand = Area { south: -53, west: 165, north: -29, east: -175 }
  expect new_zealand.has(arthurs_pass) and new_zealand.has(rangatira)
  expect not new_zealand.has(Point { lat: -42.88, lon: 147.33 })
}

test "an area with an edge on the 180th meridian includes it, however that edge is written" {
  on_meridian = Point { lat: -30, lon: -180 }
  edges: List<Longitude> = [-180, 180]
  edge = each(edges)
  line = Area { south: -31, west: edge, north: -29, east: edge }
  area = each(line, Area { ..line, west: 179 }, Area { ..line, east: -179 })
  expect area.has(on_meridian) and area.overlaps(each(Grid.all).cell(on_meridian))
  expect not area.has(Point { lat: -30, lon: 0 })
}

test "two areas overlap exactly when they share a point" {
  longitudes: List<Longitude> = [-180, -176, 171, 179.999999, 180]
  first = Area { south: -44, west: each(longitudes), north: -43, east: each(longitudes) }
  second = Area { south: -43, west: each(longitudes), north: -42, east: each(longitudes) }
  edge = longitudes.filter(lon => lon < 180).map(lon => Point { lat: -43, lon })
  expect first.overlaps(second) == edge.any(point => first.has(point) and second.has(point))

  further_north = Area { ..second, south: -42.999999 }
  expect not first.overlaps(further_north) and not further_north.overlaps(first)
}

test "a place that's off the map is refused" {
  point = each(`{"lat":171.5,"lon":-42.9}`, `{"lat":90,"lon":0}`, `{"lat":0,"lon":180}`)
  expect json.try_decode<Point>(point) is none
  expect json.try_decode<Area>(`{"south":-42,"west":171,"north":-43,"east":172}`) is none
}
