import ./places { Degrees }
import ./protections { Level, Occurrence }
import ./samples { arthurs_pass, policy_file, seen }

const rangatira = Point { lat: -44.345, lon: -176.175 }
const colony = Point { lat: -45.8715, lon: 170.732 }

// Returns the levels for the public and for rangers.
fn example_levels(name: Str, place: Point, date: Str) -> (Level, Level) {
  all = parse(policy_file).protections
  occurrence = seen(name, place, date)
  (
    protections.level_for(all, occurrence, :public),
    protections.level_for(all, occurrence, :rangers),
  )
}

test example_levels {
  "kakapo", arthurs_pass, "2026-05-01"  => (:region, :local)
  "tuatara", arthurs_pass, "2026-05-01" => (:district, :exact)
  "kea", arthurs_pass, "2026-01-31"     => (:district, :exact)
  "kea", arthurs_pass, "2026-02-01"     => (:exact, :exact)
  "tui", rangatira, "2026-05-01"        => (:district, :exact)
  "tui", colony, "2026-11-14"           => (:exact, :exact)
  "hoiho", colony, "2026-11-14"         => (:district, :exact)
  "hoiho", colony, "2026-08-14"         => (:local, :exact)
  "hoiho", arthurs_pass, "2026-11-14"   => (:local, :exact)
}

test "each list keeps its level for each audience, unless rangers would see less than the public" {
  names = ["exact", "local", "district", "region"]
  (public, rangers) = (each(0..4), each(0..4))
  entry = each(
    `"sensitive":[{"taxon":"kea",`,
    `"seasons":[{"taxon":"kea","months":{"from":11,"to":11},`,
    `"sites":[{"name":"","area":{"south":-43,"west":171,"north":-42,"east":172},`,
  )
  text = `{"taxa":[{"name":"kea"}],`
    + entry
    + "\"blur\":\{\"public\":\"{names[public]}\",\"rangers\":\"{names[rangers]}\"\}\}]\}"
  if rangers > public {
    expect parse(text) fails InvalidPolicy { .. }
    return
  }

  parsed = parse(text)
  kea = Occurrence { ..seen("kea"), taxon: parsed.tree.find("kea") else panic("it's in the tree") }
  expect protections.level_for(parsed.protections, kea, :public).name == names[public]
  expect protections.level_for(parsed.protections, kea, :rangers).name == names[rangers]
}

// Why the example is refused once `from` is replaced by `to`.
fn reason_after(from: Str, to: Str, file: [u8] = policy_file) -> Text {
  _ = parse(file.replace(from, to)) catch e { return e.reason }
  "it was accepted"
}

test "a slip that could leave something unprotected is refused" {
  (from, to, expected) = each(
    (`"taxon": "kakapo"`, `"taxon": "kakpo"`, "kakpo isn't in the tree"),
    (`"taxon": "kea"`, `"taxon": "Kea"`, "Kea isn't in the tree"),
    (`"taxon": "hoiho"`, `"taxon": ""`, " isn't in the tree"),
    (`"name": "tui"`, `"name": "kea"`, "kea is in the tree twice"),
    (`"seasons"`, `"season"`, "season"),
    (`"sites"`, `"seasons"`, "seasons"),
    (`"from": 7`, `"from": 13`, "seasons[0].months.from"),
    (`"south": -44.36`, `"south": -44.3`, "south above its north"),
    (
      `"west": -176.19, "north": -44.33, "east": -176.16`,
      `"west": -176.16, "north": -44.33, "east": -176.19`,
      "west and east swapped",
    ),
    (`"south": -48.1`, `"south": -40.3`, "south above its north"),
    (`"west": 166.3`, `"west": -166.3`, "west and east swapped"),
    (
      `"south": -45.872, "west": 170.731, "north": -45.871`,
      `"south": 45.871, "west": 170.731, "north": 45.872`,
      "An invented hoiho colony is out of bounds",
    ),
    (`"public": "region"`, `"public": "exact"`, "stricter for rangers"),
    (`, "rangers": "local"`, "", "sensitive[0].blur.rangers"),
  )
  expect reason_after(from, to).contains(expected)
}

// These are in millionths of a degree.
type West = Int where -180_000_000 <= it <= 180_000_000
type Width = Int where 0 < it < 180_000_000

fn accepts_site(west: Int, east: Int) -> Bool {
  reason = reason_after(
    `"west": -176.19, "north": -44.33, "east": -176.16`,
    "\"west\": {Degrees.units(west)}, \"north\": -44.33, \"east\": {Degrees.units(east)}",
    samples.policy_file_without_bounds(),
  )
  reason == "it was accepted"
}

test "a site is accepted only the right way round, wherever it is" (west: West, width: Width) {
  east = west + width - if west + width > 180_000_000 { 360_000_000 } else { 0 }
  expect accepts_site(west, east) and accepts_site(west, west)
  expect not accepts_site(east, west)
}

test "a site can go all round the globe, but only the right way" {
  expect accepts_site(-180_000_000, 180_000_000)
  expect not accepts_site(180_000_000, -180_000_000)
}

test "an area of the bounds is accepted just when it would be as a site's" (
  west: West,
  east: West,
) {
  area = "\{\"south\":0,\"west\":{Degrees.units(west)},\"north\":1,\"east\":{Degrees.units(east)}\}"
  reason = reason_after(`"bounds": [`, `"bounds": [` + area + ",")
  expect (reason == "it was accepted") == accepts_site(west, east)
}

test "a site only has to touch the bounds" {
  from = `"west": -176.19, "north": -44.33, "east": -176.16`
  expect reason_after(from, `"west": -175.7, "north": -44.33, "east": -175`) == "it was accepted"
  expect reason_after(from, `"west": -175.699999, "north": -44.33, "east": -175`)
    == "the site Rangatira Island is out of bounds"
}

test "one box round the whole country can cross the meridian, and misses a lost minus sign" {
  parsed = parse(`{"taxa":[],"bounds":[{"south":-53,"west":165,"north":-29,"east":-175}]}`)
  expect parsed.is_in_bounds(each(arthurs_pass, rangatira, Point { ..rangatira, lon: 176.175 }))
  expect not parsed.is_in_bounds(Point { ..rangatira, lon: 0 })
}

test "bounds can't be null, though a site's taxon can" {
  expect parse(`{"taxa":[],"bounds":null}`) fails InvalidPolicy { .. }
  expect reason_after(`"taxon": "hoiho"`, `"taxon": null`) == "it was accepted"
}

fn accepts_hold(hold: Str) -> Bool {
  parsed = parse(`{"taxa":[],"hold":` + hold + `}`) catch _ { return false }
  expect parsed.hold is not none
  true
}

test accepts_hold {
  `{"days":0,"every_seconds":1}`           => true
  `{"days":365,"every_seconds":604800}`    => true
  `{"days":-1,"every_seconds":1}`          => false
  `{"days":366,"every_seconds":1}`         => false
  `{"days":7,"every_seconds":0}`           => false
  `{"days":7,"every_seconds":604801}`      => false
  `{"days":7.5,"every_seconds":1}`         => false
  `{"days":"7","every_seconds":1}`         => false
  `{"days":7}`                             => false
  `{"every_seconds":1}`                    => false
  `{"days":7,"every_seconds":1,"hours":1}` => false
  `null`                                   => false
}
