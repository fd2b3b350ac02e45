// What clients send and receive. Each message is a JSON object on one line.
import json { Json }
import time { Date }
import ./access { Role }
import ./dates { Period }
import ./places { Area, Point }
import ./protections { Level }
import ./sightings { View }
import ./taxa { Branch, Taxon, Tree }

pub type Request =
  | taxa
  | sign_in(SignIn)
  | publish(Publish)
  | subscribe(Subscribe)
  | unsubscribe(Unsubscribe)
  | replay(Replay)

pub Request is Json { tag = :member("type") }

pub data SignIn { token: Text }
pub type SightingKey = Text where 1 <= it.size <= 64, "must have 1 to 64 bytes"

pub data Publish {
  taxon: Text,
  place: Point,
  date: Date,
  public_note: Text?,
  ranger_note: Text?,
  key: SightingKey?,
}

pub type SubscriptionId = Text where it.size <= 64, "is limited to 64 bytes"
pub data Subscribe { id: SubscriptionId, taxon: Text?, area: Area? }
pub data Unsubscribe { id: SubscriptionId }
pub data Replay { since: Date, taxon: Text?, area: Area? }

pub type Message =
  | ok
  | sighting(Report)
  | past_sighting(Report)
  | taxa(TaxonList)
  | signed_in(SignedIn)
  | error(Refusal)

pub Message is Json { tag = :member("type") }

pub data TaxonList { taxa: List<Branch> }
pub data SignedIn { name: Text, role: Role }

pub data Report {
  taxon: Text,
  blur: Level,
  area: Area,
  dates: Period,
  public_note: Text?,
  ranger_note: Text?,
  observer: Text?,
}

pub fn report(view: View) -> Report {
  claim result.taxon == view.taxon.name
    and (result.blur, result.area, result.dates) == (view.level, view.area, view.period)
    and result.public_note == view.notes.public_note
    and result.ranger_note == view.notes.ranger_note
    and result.observer == view.notes.observer

  Report {
    taxon: view.taxon.name,
    blur: view.level,
    area: view.area,
    dates: view.period,
    public_note: view.notes.public_note,
    ranger_note: view.notes.ranger_note,
    observer: view.notes.observer,
  }
}

// `code` is for programs, and `reason` is for people.
pub data Refusal { code: Code, reason: Text }

pub table Code           | ends_connection: Bool {
  bad_request            | false
  not_signed_in          | false
  unknown_taxon          | false
  future_date            | false
  out_of_bounds          | false
  already_published      | false
  not_saved              | false
  unknown_subscription   | false
  too_many_subscriptions | false
  not_json               | true  // The client may be speaking some other protocol.
  wrong_token            | true
  try_later              | true
  fell_behind            | true
  too_long               | true
  idle                   | true
  full                   | true
}

pub fn parse_request(line: [u8]) -> Request fails Refusal {
  syntax_only = json.Options { allow_duplicates: true, keep_deeper_raw: true }
  _ = json.parse_with(line, syntax_only) catch e { fail Refusal { code: :not_json, reason: "{e}" } }
  json.decode_strict<Request>(line) catch e { fail Refusal { code: :bad_request, reason: "{e}" } }
}

// The taxon that a request names. This isn't given the whole policy, so its refusal can't give away
// a site.
pub fn look_up(tree: Tree, name: Str) -> Taxon {
  tree.find(name) else fail Refusal { code: :unknown_taxon, reason: "{name} isn't in the tree" }
}

pub fn Message.line(self) -> Text {
  text = json.encode_deep(self) catch _ { panic("the tree was shallow enough to read") }
  "{text}\n"
}
