// What clients send and receive. Each message is a JSON object on one line.
import json { Json }
import ./taxa { Branch }

pub type Request = taxa(NoFields)
pub Request is Json { tag = :member("type") }

pub type Message = taxa(TaxonList) | error(Refusal)
pub Message is Json { tag = :member("type") }

pub data NoFields {}
pub data TaxonList { taxa: List<Branch> }

// `code` is for programs, and `reason` is for people.
pub data Refusal { code: Code, reason: Text }
pub type Code = bad_request | too_long | idle | full

// Fails if the line isn't a request.
pub fn parse_request(line: [u8]) -> Request fails Refusal {
  json.decode_strict<Request>(line) catch e { fail Refusal { code: :bad_request, reason: "{e}" } }
}

pub fn Message.line(self) -> Text {
  text = json.encode_deep(self) catch _ { panic("the tree was shallow enough to read") }
  "{text}\n"
}
