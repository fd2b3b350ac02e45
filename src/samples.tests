// Values that the tests of several modules share.
import time { Date }
import ./places { Point }
import ./policy { Policy }
import ./protections { Occurrence }
import ./taxa { Taxon }

pub const holding_policy_file: [u8] = embed "../policy.example.json"
pub const example_hold = `{"days": 7, "every_seconds": 86400}`

// The example without its hold, so that every sighting goes out at once.
pub const policy_file: List<u8> = holding_policy_file.replace("\"hold\": {example_hold},", "")

pub const arthurs_pass = Point { lat: -42.945123, lon: 171.565432 }

pub fn policy_file_without_bounds() -> Text {
  (start, rest) = policy_file.utf8_lossy().cut_text(`"bounds"`)
  end = rest?.cut_text("],").1 else panic("the example has bounds")
  start + end
}

pub fn example_policy() -> Policy {
  policy.parse(policy_file) catch e { panic("the example is invalid: {e.reason}") }
}

pub fn named(name: Str) -> Taxon {
  example_policy().tree.find(name) else panic("it's in the tree")
}

pub fn seen(name: Str, place: Point = arthurs_pass, date: Str = "2026-11-14") -> Occurrence {
  Occurrence { taxon: named(name), place, date: Date.read(date) else panic("that's a date") }
}
