import ./places { Point }
import ./samples { example_policy, seen }

const all_notes = Notes { public_note: "by the hut", ranger_note: "nest 12", observer: "ann" }

fn view_of(occurrence: Occurrence, audience: Audience) -> View {
  blur(Sighting { seen: occurrence, notes: all_notes }, example_policy().protections, audience)
}

test "a kea in its breeding season is blurred for the public only" {
  public = view_of(seen("kea"), :public)
  expect public.area == Area { south: -43, west: 171.5, north: -42.900001, east: 171.599999 }
  expect "{public.period.from} {public.period.to}" == "2026-11-01 2026-11-30"

  rangers = view_of(seen("kea"), :rangers)
  expect rangers.area
    == Area { south: -42.945123, west: 171.565432, north: -42.945123, east: 171.565432 }
  expect "{rangers.period.from} {rangers.period.to}" == "2026-11-14 2026-11-14"
}

fn notes_on(name: Str, audience: Audience) -> Notes { view_of(seen(name), audience).notes }

test "notes go only to their audience, and only with the exact place" {
  expect notes_on("tui", :public) == Notes { public_note: "by the hut" }
  expect notes_on("tui", :rangers) == all_notes
  expect notes_on("kea", :public) == Notes {}
  expect notes_on("kea", :rangers) == all_notes
  expect notes_on("kakapo", :rangers) == Notes {}
}

test "a hoiho at the colony looks like one at the far corner of its cell" {
  at_colony = seen("hoiho", Point { lat: -45.8715, lon: 170.732 }, "2026-11-14")
  far_away = seen("hoiho", Point { lat: -45.800001, lon: 170.799999 }, "2026-11-30")
  expect view_of(at_colony, :public) == view_of(far_away, :public)
}
