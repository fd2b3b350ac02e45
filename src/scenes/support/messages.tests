// The lines that scenes send and expect, written by hand and not by the server's code.

// ## Requests

pub const taxa_request = `{"type":"taxa"}`

pub fn token_of(name: Str) -> Text { "token-of-{name}-0123456789" }

pub fn sign_in_request(token: Str) -> Text { `{"type":"sign_in","token":"` + token + `"}` }

// `fields` is the rest of the request's JSON, such as `,"taxon":"kea"`.
pub fn subscribe_request(id: Str = "all", fields: Str = "") -> Text {
  `{"type":"subscribe","id":"` + id + `"` + fields + `}`
}

pub fn unsubscribe_request(id: Str = "all") -> Text { `{"type":"unsubscribe","id":"` + id + `"}` }

pub fn replay_request(since: Str, fields: Str = "") -> Text {
  `{"type":"replay","since":"` + since + `"` + fields + `}`
}

// A request to publish, with both kinds of note.
pub fn sighting(
  taxon: Str,
  lat: Str = "-42.945123",
  lon: Str = "171.565432",
  date: Str = "2026-11-14",
) -> Text {
  `{"type":"publish","taxon":"`
    + taxon
    + `","place":{"lat":`
    + lat
    + `,"lon":`
    + lon
    + `},"date":"`
    + date
    + `","public_note":"by the hut","ranger_note":"nest 12"}`
}

pub const a_kea = sighting("kea")
pub const another_kea = sighting("kea", "-42.9455", "171.565")  // in the same cell
pub const a_tui = sighting("tui", "-42.9455", "171.565")

// These are dated the day on which a scene begins, so they aren't due yet.
pub const todays_kakapo = sighting("kakapo", date: "2027-03-01")
pub const todays_korora = sighting("korora", "-41.29", "174.75", "2027-03-01")

// `key` is as it's written in JSON, between its quotes.
pub fn keyed(request: Str, key: Str) -> Text { "{request.trim_suffix("\}")},\"key\":\"{key}\"\}" }

// ## Replies and sightings

pub const ok = `{"type":"ok"}`

pub const already_published = `{"type":"error","code":"already_published",`
  + `"reason":"a sighting with that key has been accepted"}`

pub fn signed_in(name: Str, role: Str) -> Text {
  `{"type":"signed_in","name":"` + name + `","role":"` + role + `"}`
}

pub fn degrees(millionths: Int) -> Text {
  sign = if millionths < 0 { "-" } else { "" }
  "{sign}{millionths.abs() / 1_000_000}.{(millionths.abs() % 1_000_000).zero_pad(6)}"
}

pub fn square(south: Int, west: Int, size: Int) -> Text {
  "\"area\":\{\"south\":{degrees(south)},\"west\":{degrees(west)},"
    + "\"north\":{degrees(south + size - 1)},\"east\":{degrees(west + size - 1)}\}"
}

pub fn report(taxon: Str, blur: Str, area: Str, from: Str, to: Str) -> Text {
  "\{\"type\":\"sighting\",\"taxon\":\"{taxon}\",\"blur\":\"{blur}\",{area},"
    + "\"dates\":\{\"from\":\"{from}\",\"to\":\"{to}\"\}\}"
}

pub const blurred_kea = `{"type":"sighting","taxon":"kea","blur":"district",`
  + `"area":{"south":-43.000000,"west":171.500000,"north":-42.900001,"east":171.599999},`
  + `"dates":{"from":"2026-11-01","to":"2026-11-30"}}`

pub const exact_kea = `{"type":"sighting","taxon":"kea","blur":"exact",`
  + `"area":{"south":-42.945123,"west":171.565432,"north":-42.945123,"east":171.565432},`
  + `"dates":{"from":"2026-11-14","to":"2026-11-14"},`
  + `"public_note":"by the hut","ranger_note":"nest 12","observer":"ann"}`

pub const regional_kea =
  report("kea", "region", square(-43_000_000, 171_000_000, 1_000_000), "2027-01-01", "2027-03-31")

// The whole reply to a replay of these sightings.
pub fn as_replay(heard: Str) -> Text {
  "{heard.replace(`"sighting"`, `"past_sighting"`)}\n{ok}".trim_start()
}

// ## Reading what was heard

pub fn is_error(reply: Str, code: Str) -> Bool {
  reply.starts_with(`{"type":"error","code":"` + code + `"`) and reply.lines().size == 1
}

pub fn is_last_error(reply: Str, code: Str) -> Bool {
  is_error(reply, code) and reply.ends_with("[closed]")
}

// The taxon of each line, or else the whole line.
pub fn taxa_in(heard: Str) -> List<Text> {
  heard.lines().map(line => "{line.cut_text(`"taxon":"`).1?.cut('"').0 else line}")
}
