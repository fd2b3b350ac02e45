// A key is the text that an uploader gives a sighting, so that a resend can be recognized. Only its
// fingerprint goes any further than the request.
import sha256

// A one-way hash of a token and a key. The token would name the observer, and the key could be a
// note or a place, so neither is kept.
pub type Fingerprint = [u8; 32]

// All the keys of one token.
pub type Keyspace { secret: [u8; 32] }

// The label keeps this apart from the token's plain hash, which a tokens file may list.
pub fn Keyspace.new(token: Str) -> Keyspace {
  Keyspace { secret: sha256.sha256("the keys of {token}") }
}

pub fn Keyspace.fingerprint(self, key: Str) -> Fingerprint { sha256.hmac_bytes(@secret, key) }
