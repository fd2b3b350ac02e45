// Values that the tests of several modules share.
import json
import time { Date }
import ./places { Point }
import ./protections { Occurrence }
import ./taxa { Branch, Taxon, Tree }

const branches = `
  [
    {"name": "birds", "members": [
      {"name": "parrots", "members": [{"name": "kea"}, {"name": "kaka"}, {"name": "kakapo"}]},
      {"name": "tui"}
    ]},
    {"name": "reptiles", "members": [{"name": "tuatara"}]}
  ]
  `

pub const arthurs_pass = Point { lat: -42.945123, lon: 171.565432 }

pub fn named(name: Str) -> Taxon {
  tree = Tree.new(json.decode<List<Branch>>(branches)) catch _ { panic("the tree is valid") }
  tree.find(name) else panic("it's in the tree")
}

pub fn seen(name: Str, place: Point = arthurs_pass, date: Str = "2026-11-14") -> Occurrence {
  Occurrence { taxon: named(name), place, date: Date.read(date) else panic("that's a date") }
}
