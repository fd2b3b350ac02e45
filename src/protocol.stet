// What clients send and receive. Each message is a JSON object on one line.
import json { Json }
import ./access { Role }
import ./taxa { Branch }

pub type Request = taxa | sign_in(SignIn)
pub Request is Json { tag = :member("type") }

pub data SignIn { token: Text }

pub type Message = taxa(TaxonList) | signed_in(SignedIn) | error(Refusal)
pub Message is Json { tag = :member("type") }

pub data TaxonList { taxa: List<Branch> }
pub data SignedIn { name: Text, role: Role }

// `code` is for programs, and `reason` is for people.
pub data Refusal { code: Code, reason: Text }

pub table Code | ends_connection: Bool {
  bad_request  | true  // The client may be speaking some other protocol.
  wrong_token  | true
  try_later    | true
  too_long     | true
  idle         | true
  full         | true
}

// Fails if the line isn't a request.
pub fn parse_request(line: [u8]) -> Request fails Refusal {
  json.decode_strict<Request>(line) catch e { fail Refusal { code: :bad_request, reason: "{e}" } }
}

pub fn Message.line(self) -> Text {
  text = json.encode_deep(self) catch _ { panic("the tree was shallow enough to read") }
  "{text}\n"
}
