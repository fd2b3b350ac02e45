import ./samples { example_policy, named, seen }
import ./sightings { Notes, Sighting }

fn public_view(name: Str) -> View {
  sightings.blur(
    Sighting { seen: seen(name), notes: Notes {} },
    example_policy().protections,
    :public,
  )
}

fn reaches(name: Str, group: Str) -> Bool {
  Subscription { id: "a", taxon: named(group) }.matches(public_view(name))
}

test reaches {
  "kea", "kea"     => true
  "kea", "birds"   => true
  "kea", "kaka"    => false
  "parrots", "kea" => false
}

test "an area matches by the cell, and not by where the bird was" {
  corner = Area { south: -43, west: 171.5, north: -43, east: 171.5 }
  expect Subscription { id: "a", area: corner }.matches(public_view("kea"))
  expect not Subscription { id: "a", area: corner }.matches(public_view("tui"))

  next_cell = Area { south: -42.9, west: 171.5, north: -42.8, east: 171.6 }
  expect not Subscription { id: "a", area: next_cell }.matches(public_view("kea"))
}

test "a subscription can be replaced or removed, even at the limit" {
  var wanted = Subscriptions()
  for i in 0..100 { wanted.put(Subscription { id: "{i}", taxon: named("tui") }) }
  expect wanted.put(Subscription { id: "100" }) fails TooMany {}
  expect not wanted.want(public_view("kea"))

  wanted.put(Subscription { id: "7", taxon: named("kea") })
  expect wanted.want(public_view("kea"))
  expect wanted.remove("7")
  expect not wanted.remove("7")
  expect not wanted.want(public_view("kea")) and wanted.want(public_view("tui"))
}
