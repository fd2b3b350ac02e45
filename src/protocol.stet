// What clients send and receive. Each message is a JSON object on one line.
import json { Json }
import time { Date }
import ./access { Role }
import ./places { Point }
import ./taxa { Branch }

pub type Request = taxa | sign_in(SignIn) | publish(Publish)
pub Request is Json { tag = :member("type") }

pub data SignIn { token: Text }
pub data Publish { taxon: Text, place: Point, date: Date, public_note: Text?, ranger_note: Text? }

pub type Message = ok | taxa(TaxonList) | signed_in(SignedIn) | error(Refusal)
pub Message is Json { tag = :member("type") }

pub data TaxonList { taxa: List<Branch> }
pub data SignedIn { name: Text, role: Role }

// `code` is for programs, and `reason` is for people.
pub data Refusal { code: Code, reason: Text }

pub table Code  | ends_connection: Bool {
  bad_request   | false
  not_signed_in | false
  unknown_taxon | false
  future_date   | false
  not_json      | true  // The client may be speaking some other protocol.
  wrong_token   | true
  try_later     | true
  too_long      | true
  idle          | true
  full          | true
}

pub fn parse_request(line: [u8]) -> Request fails Refusal {
  _ = json.parse(line) catch e { fail Refusal { code: :not_json, reason: "{e}" } }
  json.decode_strict<Request>(line) catch e { fail Refusal { code: :bad_request, reason: "{e}" } }
}

pub fn Message.line(self) -> Text {
  text = json.encode_deep(self) catch _ { panic("the tree was shallow enough to read") }
  "{text}\n"
}
