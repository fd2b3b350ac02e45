import ./samples { arthurs_pass, named, seen }

const nest = Area { south: -42.946, west: 171.565, north: -42.945, east: 171.566 }

fn protecting(name: Str, public: Level) -> Protection {
  Protection { blur: Levels { public, rangers: :exact }, taxon: named(name) }
}

test "the strictest protection wins for each audience, in whatever order they come" {
  var protections = [
    Protection { blur: Levels { public: :local, rangers: :local }, site: nest },
    Protection { ..protecting("kea", :region), season: Season { from: 7, to: 1 } },
    protecting("parrots", :district),
  ]
  protections.swap(0, each(0..3))
  expect level_for(protections, seen("kea"), :public) == :region
  expect level_for(protections, seen("kea"), :rangers) == :local
  expect level_for(protections, seen("kea", date: "2026-05-01"), :public) == :district
  expect level_for(protections, seen("tui"), :public) == :local
  expect level_for(protections, seen("tui", Point { lat: -41.3, lon: 174.8 }), :public) == :exact
}

fn level_of(name: Str) -> Level {
  protections = [protecting("parrots", :local), protecting("kakapo", :region)]
  level_for(protections, seen(name), :public)
}

// A group's protection passes down to its members, and a member's passes up, but not sideways.
test level_of {
  "kakapo"   => :region
  "parrots"  => :region
  "birds"    => :region
  "kea"      => :local
  "tui"      => :exact
  "reptiles" => :exact
}

test "a site protects the whole of each cell that it touches, and no more" {
  protections = [Protection { ..protecting("kea", :district), site: nest }]
  expect nest.has(arthurs_pass)
  expect level_for(protections, seen("kea"), :public) == :district
  expect level_for(protections, seen("kea", Point { lat: -43, lon: 171.5 }), :public) == :district
  expect level_for(protections, seen("kea", Point { lat: -43, lon: 171.499999 }), :public) == :exact
}

test "a season protects the whole of each period that it touches, and no more" {
  protections = [Protection { ..protecting("kea", :region), season: Season { from: 12, to: 1 } }]
  expect level_for(protections, seen("kea", date: each("2026-10-01", "2026-03-31")), :public)
    == :region
  expect level_for(protections, seen("kea", date: each("2026-09-30", "2026-04-01")), :public)
    == :exact
}
