// Models of blurring, which use none of the server's code. Places are in millionths of a degree.
import ../support/messages { degrees, sighting, square }

pub table Spot | lat: Int    | lon: Int {
  pass         | -42_945_123 | 171_565_432
  near_pass    | -42_900_001 | 171_500_000
  colony       | -45_871_500 | 170_732_000
  near_colony  | -45_800_001 | 170_799_999
  past_colony  | -45_800_000 | 170_799_999
  rangatira    | -44_345_000 | -176_175_000
}

pub table Day | date: Str    | month_start: Str | quarter_start: Str {
  may         | "2026-05-20" | "2026-05-01"     | "2026-04-01"
  august      | "2026-08-31" | "2026-08-01"     | "2026-07-01"
  november    | "2026-11-14" | "2026-11-01"     | "2026-10-01"
}

pub fn sighting_at(taxon: Str, spot: Spot, day: Day) -> Text {
  sighting(taxon, degrees(spot.lat), degrees(spot.lon), day.date)
}

pub type Client = visitor | ranger

pub fn share_a_cell(first: Spot, second: Spot, size: Int) -> Bool {
  first.lat.floor_div(size) == second.lat.floor_div(size)
    and first.lon.floor_div(size) == second.lon.floor_div(size)
}

// Returns the size of the cell, and the first day of the period.
pub fn model_precision(blur: Str, day: Day) -> (Int, Text) {
  match blur {
    "exact" => (1, day.date)
    "local" => (10_000, day.date)
    "district" => (100_000, day.month_start)
    else => (1_000_000, day.quarter_start)
  }
}

pub table model_last_day(blur: Blur, day: Day) -> Str {
  :district | :may      => "2026-05-31"
  :district | :november => "2026-11-30"
  :region   | :may      => "2026-06-30"
  :region   | :august   => "2026-09-30"
  :region   | :november => "2026-12-31"
  _         | :may      => "2026-05-20"
  _         | :august   => "2026-08-31"
  _         | :november => "2026-11-14"
}

pub fn check_version(heard: Str, client: Client, blur: Str, taxon: Str, spot: Spot, day: Day) {
  (size, from) = model_precision(blur, day)
  south = spot.lat - spot.lat.floor_mod(size)
  west = spot.lon - spot.lon.floor_mod(size)
  expect heard.contains("\"{taxon}\",\"blur\":\"{blur}\",{square(south, west, size)}")
  expect heard.contains("\"from\":\"{from}\"")
  expect heard.contains("by the hut") == (blur == "exact")
  for secret in ["nest 12", "ann"] {
    expect heard.contains(secret) == (blur == "exact" and client is :ranger)
  }
}

// ## The example policy, worked out by hand

pub table Kind | is_parrot: Bool | may_be_kakapo: Bool {
  kea          | true            | false
  kakapo       | true            | true
  parrots      | true            | true
  birds        | false           | true
  tui          | false           | false
  hoiho        | false           | false
}

pub fn model_blur(client: Client, kind: Kind, spot: Spot, day: Day) -> Str {
  if client is :ranger {
    return if kind.may_be_kakapo { "local" } else { "exact" }
  }

  if kind.may_be_kakapo { return "region" }
  if spot is :rangatira or (kind is :kea and day is not :may) { return "district" }
  if kind is :hoiho and day is :november and spot is :colony | :near_colony { return "district" }
  if kind is :hoiho and day is not :may { "local" } else { "exact" }
}

// ## Generated policies
// Their entries are over a deeper tree than the example's.

const deep_tree = `[{"name":"birds","members":[{"name":"tui"},{"name":"parrots","members":[`
  + `{"name":"nestor","members":[{"name":"kea"},`
  + `{"name":"kaka","members":[{"name":"northern"},{"name":"southern"}]}]}]}]},{"name":"tuatara"}]`

pub table DeepKind | path: Str {
  birds            | "birds/"
  tui              | "birds/tui/"
  parrots          | "birds/parrots/"
  nestor           | "birds/parrots/nestor/"
  kea              | "birds/parrots/nestor/kea/"
  kaka             | "birds/parrots/nestor/kaka/"
  northern         | "birds/parrots/nestor/kaka/northern/"
  southern         | "birds/parrots/nestor/kaka/southern/"
  tuatara          | "tuatara/"
}

table Months | json: Str            | months: List<Int> {
  may        | `{"from":5,"to":5}`  | [5]
  winter     | `{"from":6,"to":8}`  | [6, 7, 8]
  summer     | `{"from":12,"to":2}` | [12, 1, 2]
  long       | `{"from":11,"to":4}` | [11, 12, 1, 2, 3, 4]
}

pub type Blur = exact | local | district | region
type Scope = sensitive(DeepKind) | season(DeepKind, Months) | site(Spot, DeepKind?, Months?)
data Entry { scope: Scope, public: Blur, rangers: Blur } where Int(rangers) <= Int(public)
pub type Entries = List<Entry> where it.size <= 5

fn Scope.parts(self) -> (DeepKind?, Months?, Spot?) {
  match self {
    :sensitive(kind) => (kind, none, none)
    :season(kind, months) => (kind, months, none)
    :site(spot, kind, months) => (kind, months, spot)
  }
}

pub fn policy_with(entries: [Entry]) -> Text {
  var sensitive = List<Text>(), seasons = List<Text>(), sites = List<Text>()
  for entry in entries {
    var fields =
      "\"blur\":\{\"public\":\"{entry.public.name}\",\"rangers\":\"{entry.rangers.name}\"\}"
    (kind, months, site) = entry.scope.parts()
    if kind is some(given) { fields.add(",\"taxon\":\"{given.name}\"") }
    if months is some(given) { fields.add(",\"months\":{given.json}") }
    if site is some(given) {
      fields.add(",\"name\":\"\",{square(given.lat, given.lon, 1)}")
    }

    match entry.scope {
      :sensitive(_) => sensitive.push("\{{fields}\}")
      :season(_, _) => seasons.push("\{{fields}\}")
      :site(_, _, _) => sites.push("\{{fields}\}")
    }
  }

  "\{\"taxa\":{deep_tree},\"sensitive\":[{sensitive.join(",")}],"
    + "\"seasons\":[{seasons.join(",")}],\"sites\":[{sites.join(",")}]\}"
}

fn Entry.applies(self, blur: Blur, kind: DeepKind, spot: Spot, day: Day) -> Bool {
  (size, _) = model_precision(blur.name, day)
  month = day.date[5..7].to_int() else panic("that's a month")
  period = if blur is :region { 3 } else { 1 }
  (taxon, season, site) = @scope.parts()
  (taxon is not some(other)
      or kind.path.starts_with(other.path)
      or other.path.starts_with(kind.path))
    and (season is not some(given)
      or given.months.any(it => (it - 1) / period == (month - 1) / period))
    and (site is not some(nest) or share_a_cell(nest, spot, size))
}

pub fn strictest(entries: [Entry], client: Client, kind: DeepKind, spot: Spot, day: Day) -> Blur {
  applying = entries.filter_map(entry => {
    blur = if client is :ranger { entry.rangers } else { entry.public }
    if entry.applies(blur, kind, spot, day) { blur } else { none }
  })

  applying.max_by(blur => Int(blur)) else :exact
}
