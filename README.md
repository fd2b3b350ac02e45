# Blurred wildlife sightings feed

This server lets a conservation charity share wildlife sightings without drawing visitors to nests. Volunteers publish what they see over TCP, and rangers and the public subscribe by species group and area.

A policy file says which species, breeding seasons and sites are sensitive. The server blurs each sighting's place and date as much as the policy asks for each audience. It then matches subscriptions against the blurred version, so that even a tiny area can't be used to pinpoint a nest. It can also hold a blurred sighting back from the public, and release it later with others, so that its arrival doesn't give it away.

The main rules are [proved](#whats-proved), and the rest are [only tested](#whats-only-tested). Read the [known limits](#known-limits) before you rely on it.

## Trying it

Run these commands in bash, at the top of the project. First build the server, which takes about a minute:

    stet build

Start it in the background, with one volunteer named Ann. The example policy releases held sightings at midnight UTC, so this uses a copy that releases them every two seconds:

    demo=$(mktemp -d)
    echo "ann 1 ann-example-token-0001" > "$demo/tokens.txt"
    sed 's/"every_seconds": 86400/"every_seconds": 2/' policy.example.json > "$demo/policy.json"
    tmp/main --listen 127.0.0.1:7400 --policy "$demo/policy.json" --tokens "$demo/tokens.txt" --data "$demo/data" &
    server=$!
    sleep 2

It prints `listening on 127.0.0.1:7400`, and [three notices](#what-a-first-start-prints) about its new data folder. Now sign in, subscribe to parrots, and publish a kea that was seen in its breeding season:

    exec 3<>/dev/tcp/127.0.0.1/7400
    echo '{"type":"sign_in","token":"ann-example-token-0001"}' >&3
    echo '{"type":"subscribe","id":"mine","taxon":"parrots"}' >&3
    echo '{"type":"publish","taxon":"kea","place":{"lat":-42.945123,"lon":171.565432},"date":"2026-11-14","ranger_note":"nest 12"}' >&3
    head -n 4 <&3

The three replies come at once, and the kea follows within two seconds. A volunteer hears what the public does, so its place has become a cell about 10 km across, its date has become a month, and its note has gone:

    {"type":"signed_in","name":"ann","role":"volunteer"}
    {"type":"ok"}
    {"type":"ok"}
    {"type":"sighting","taxon":"kea","blur":"district","area":{"south":-43.000000,"west":171.500000,"north":-42.900001,"east":171.599999},"dates":{"from":"2026-11-01","to":"2026-11-30"}}

Then close the connection, stop the server and remove its files:

    exec 3>&-
    kill $server
    wait $server
    rm -r "$demo"

## Running it

The server takes an address to `--listen` on, a `--policy` file and a `--tokens` file. If the policy holds sightings back, it also needs a `--data` folder. Both files are read at startup, so restart it to change a protection or withdraw a token. The protocol isn't encrypted, so volunteers and rangers should connect through a TLS tunnel or a VPN.

Each line of the tokens file has a name, a role (1 for a volunteer, 2 for a ranger) and a token of at least 16 bytes. Make real tokens with `openssl rand -hex 16`. A name has up to 255 bytes and no ASCII control characters, and can't begin with `key:` or `visitor:`, in lower case. Otherwise the server exits with 2.

### What a first start prints

These notices come from the library that keeps the data folder, and none of them is an error.

- One warns that the folder has no store, and mentions `DATA_THERE`. After the first start, set the environment variable `DATA_THERE=1`. A mistyped `--data` or a missing disk then stops the server, where it would otherwise start again with no sightings.
- One says that the server knows of no backup, and mentions `BACKUP_SENT`. It's repeated at each start, since the server doesn't back itself up. If you use Stet's backup tool, as the notice describes, set `BACKUP_SENT` to the folder of its receipts. Otherwise `BACKUP_SENT=none` turns the notice off.
- One begins with `journal:`, and says that an empty store was created.

### Exit codes

| Code | Why the server exited |
|-|-|
| 0 | It was asked to stop. |
| 1 | Something failed that has no code of its own. For example, the policy file is missing, or the port is already in use. |
| 2 | It was set up wrongly. An option or the policy is invalid, the tokens file is missing or invalid, or a held sighting's taxon has left the policy. It's also 2 if `DATA_THERE=1` is set and the folder has no store. |
| 3 | Another server is using the data folder. That one carries on. |
| 4 | The data folder is damaged. The server leaves every file in it as it was. |

### Stopping

On SIGTERM or SIGINT, the server finishes the requests that it has begun, and begins no more requests or releases. The other requests get no reply and have no effect, so they can be resent. A subscriber that keeps reading then hears every sighting that it's owed before it's disconnected, including those of a release that had begun. A stop releases nothing early.

The server exits with 0 within five seconds, whatever its clients do, and within one if they're all idle. **A subscriber or a disk that's too slow for that may still lose sightings, as may a kill.** The rangers' version is never saved, so it's then gone for good. A second SIGINT counts as a kill.

## The policy

[policy.example.json](policy.example.json) shows the format. Its protections are only illustrations. `taxa` is the species tree, in which each species or group is called a taxon. Three lists protect parts of it: `sensitive` all year, `seasons` in a range of months, and `sites` in an area, optionally for just one taxon or season. Each protection gives a level for the public and one for rangers.

| Level | Place | Date | Notes |
|-|-|-|-|
| `exact` | as given | the day | those for that audience |
| `local` | a 0.01° cell, about 1 km | the day | none |
| `district` | a 0.1° cell, about 10 km | the month | none |
| `region` | a 1° cell, about 100 km | the quarter | none |

The strictest protection wins, and with none a sighting is `exact`. A group's protection covers its members, and a member's covers a sighting that's identified only to a group above it. A site covers every cell of its level that it touches, and a season every period. Otherwise the blur itself would show that a sighting was inside the site.

A small site on a grid line is allowed, but four blurred cells round a corner suggest a colony at that corner, to someone who expects just one. Give such a site a stricter level, or widen it by whole cells to one side.

`bounds` is an optional list of areas. A sighting that's in none of them is refused with `out_of_bounds`, since a place that has lost a minus sign would miss its site, and go out exact. Without `bounds`, any place is accepted. Bounds don't limit subscriptions, or trim a blurred cell.

Give each group of islands its own area, as the example does. One box round the whole country misses this slip, because it holds 176.175 as well as Rangatira's -176.175. And a slip that stays within bounds isn't caught.

## Holding and releasing

With `"hold": {"days": 7, "every_seconds": 86400}` in the policy, a sighting that's blurred for the public is held. `days` is from 0 to 365, and `every_seconds` from 1 to 604800. `--data` names the folder for held sightings, which is made if it's missing. The server exits with 2 if it has only one of `hold` and `--data`. With neither, nothing is held or saved.

- **Holding.** Only the public's version is saved, with a fingerprint (a one-way hash) of any [key](#resending), and `ok` means that it would survive a power cut. Rangers then hear their version at once. If it can't be saved, or 100,000 are already held, it gets `not_saved` and nobody hears of it. If the server can't tell whether it was saved, it closes the connection without a reply. Exact sightings go out at once, and aren't saved.
- **When it's full.** One uploader can fill all 100,000 places, and only a release makes room, which may be months away. Until then, every sighting that would be held is refused. Within five seconds of filling, or of starting full, the server logs `100000 sightings are held, which is the limit, so more will get not_saved`, so watch for that line. It's logged again only after a restart, or once a release has made room and it has filled again.
- **Releasing.** A release happens at each multiple of `every_seconds` since 1970 began, in UTC, unless the server is down or stopping. It has every held sighting whose period, and `days` whole days after it, have ended. They're sorted by first date, last date, taxon name, south and west. They go to the public and volunteers who are subscribed then, and not to rangers.
- **Catching up.** The latest 100,000 released sightings are kept for `replay`, across restarts.
- **Changing the policy.** A held sighting falls due, and goes out, at the stricter of its level when published and the present policy's, and under the present `hold`. If its taxon has left the tree, the server exits with 2 and names the taxon. `replay` leaves out what the present policy would blur more, or no longer has the taxon of.

These things still give hints about a blurred sighting:
- Without a `hold`, its arrival hints at its day, and the exact sightings just before and after it hint at its place.
- If it's published after it's already due, it goes out in the next release, apart from the rest of its period. So it can be tied to the exact sightings that were published since the release before.
- Exact sightings in the same cell show where and when people were walking, so a blurred sighting of that cell and period was likely on one of those walks. If a program uploads the walk, the short pause while a sighting is saved may also show between which two it lay.

**Uploaders should shuffle each walk** before they send it. Over a local connection, that pause typically placed a kea within 75 m, against 1.2 km when the walk was shuffled first.

## Resending

Give each sighting its own `key`, which is any text of 1 to 64 bytes. If no reply comes, sign in with the same token and send it again, until it gets `ok` or `already_published`. While its key is remembered, it's published just once.

- **What's a resend.** A request gets `already_published` if a sighting with exactly that key was accepted under the same token, on any connection, even if its other fields differ. One that was saved without a reply counts as accepted, though rangers may not have heard it. Different tokens may use the same key.
- **Refusals.** A faulty request gets its own refusal, even if it's a resend. A refused request doesn't use up its key.
- **How long a key lasts.** The latest 100,000 keys of sightings that were held are remembered, after their release too, and across crashes and restarts. Separately, the latest 100,000 keys of other sightings are remembered until the server stops, so an exact sighting that's resent after a restart is heard again. All tokens share those limits.
- **Who can see a key.** No message carries one, and only its fingerprint is saved, which is a hash of the key and its token. But someone with both the data folder and a token could try likely keys, and learn which held sightings were sent under that token. So prefer random keys, and list tokens in the tokens file by their hashes, as `sha256:` and 64 hex digits.

A data folder from before there were keys still opens. Once a key has been saved in it, a server from before then refuses it.

## The protocol

Each message is a JSON object on one line, with a `type`. Every request gets one reply, in order, and sightings arrive between the replies. A field marked `?` is optional.

| Request | Fields | Reply |
|-|-|-|
| `taxa` | | `taxa`, with the species tree |
| `sign_in` | `token` | `signed_in`, with `name` and `role` |
| `publish` | `taxon`, `place`, `date`, `public_note`?, `ranger_note`?, `key`? | `ok`. Sign in first |
| `subscribe` | `id` of your choice, `taxon`?, `area`? | `ok`. It replaces any with that `id` |
| `unsubscribe` | `id` | `ok` |
| `replay` | `since`, a date, `taxon`?, `area`? | a `past_sighting` for each match, and then `ok` |

- A `place` has `lat` and `lon` in WGS 84 degrees, with up to six decimal places. An `area` has `south`, `west`, `north` and `east`, and includes its edges. If `west` is greater than `east`, it crosses the 180th meridian, as one that takes in the Chatham Islands does.
- A `sighting` is sent if its taxon is within a subscription's, and its blurred area overlaps the subscription's. So a sighting of `parrots` isn't sent to a subscription to `kea`. An exact one also has its `public_note`, and for rangers its `ranger_note` and `observer`.
- A `replay` gives the sightings that were released on or after `since`, in UTC, in the order released. It's matched as a subscription is. A `past_sighting` has the fields that it was released with, even for a ranger.
- An `error` has a `code` and a `reason`. The connection stays open after `bad_request`, `not_signed_in`, `unknown_taxon`, `future_date`, `out_of_bounds`, `already_published`, `not_saved`, `unknown_subscription` and `too_many_subscriptions`. It's closed after `not_json`, `wrong_token`, `try_later`, `fell_behind`, `too_long`, `idle` and `full`.
- A request is limited to 4,096 bytes, an `id` to 64 bytes and a connection to 100 subscriptions. A subscriber that falls more than 10,000 sightings behind all that its role may hear is disconnected. Released sightings don't count toward that, unless they leave it over 110,000 behind.
- The public may hold three quarters of the connections that the server can, rounded down. A connection counts as the public's once it's been answered, and left open, without having signed in, and until it signs in or closes. A request that would add one more gets `full`, and has no other effect. No subscriber is dropped to make room.

**Volunteers and rangers should sign in first,** before any other request, since a good `sign_in` is never refused for the public's share. The share doesn't stop a flood of new connections, which can still fill the server before they're answered.

## Known limits

- Releases trust the clock. A clock that's briefly fast releases sightings early, and that can't be undone.
- With too little memory, sightings are accepted but never released, which only the log shows. That happened to 100,000 keyed keas with `STET_MEMORY=64M`. For those, 96M was enough, and 256M was enough with taxon names of 100 letters and a stricter policy.
- A burst of sightings from hundreds of connections at once can drop subscribers that read promptly.
- A `replay` doesn't say when it's incomplete.
- Tight bounds narrow a blurred cell, for anyone who knows them.
- One address can take the public's whole share of connections, and many replays at once slow uploads.

## What's proved

`stet prove` proves the following for every input. Each proof is about one step, such as blurring a sighting or answering a request. The [next section](#whats-only-tested) lists what they leave out.

**The policy.** These hold for any file that's accepted, once its JSON has been read.
- Each entry becomes one protection, with just the taxon, months, area and two levels that it gives.
- A taxon is in just the groups that the file lists it under, at any depth.
- So an entry protects its taxon, that taxon's members and the groups above it, for both audiences.
- The bounds and the hold are the file's, and every site overlaps one of the bounds.

**Blurring and matching.** These hold for any list of protections and any sighting.
- A sighting is blurred at least as much as each protection that covers it asks, to a whole cell and period that contain it. The public's level is never less strict than the rangers'.
- Two sightings with the same public version are delivered alike to any public subscriber, who is given that version and no other.
- A blurred sighting looks just like any other of its taxon in that cell and period, whatever their notes.
- A group is blurred at least as much as any of its members would be.
- The public's version has no ranger's note and no observer, and doesn't depend on either. A blurred version has no notes at all, and an exact one has all those that its audience may see.
- A subscription whose group and area contain a sighting always matches it. Nothing matches unless it's in the group and its blurred area overlaps.
- An area includes its edges and a season its end months, even across the 180th meridian or the new year.

**Requests.** Subscribers are sent sightings from the *feed*, which is a list of the recent ones. It has one part for rangers, and one for everyone else.
- A request that gets any refusal but `full` or `too_long` publishes nothing, and leaves the client's role, its subscriptions and its place in the feed as they were.
- An accepted request changes only the subscription that it names, and to just what it says.
- Only a client that has signed in can publish. Its sighting is handed to the feed once, under its own name, blurred by the whole policy. Nothing else is handed to the feed, except releases.
- A place that's out of bounds is never saved or handed to the feed, and one within them is never refused as `out_of_bounds`.
- A token under 16 bytes never signs in.
- A client gets a role only from a token that Stet's library has verified, and it's that token's own role. An accepted `sign_in` always replaces the role. Only a ranger is sent the rangers' part of the feed.
- Each read of the feed goes on where the last one stopped, and gives each matching sighting once and in order. Each becomes one message, and they're all handed to the connection. Only a client with no subscriptions, or one that becomes or stops being a ranger, is moved to the end of the feed.
- A request is answered only after the client has been found to have no sightings waiting.
- Once a client's next sighting has been dropped from the feed, it gets no more sightings and no more answers.
- Once a stop has been noticed, no request is begun.
- This program's own code logs and prints nothing about a connection.

**Holding.** The *ledger* is what's kept in the data folder. These proofs take the library that stores it at its word.
- With a `hold`, just the sightings that are blurred for the public are held. Publishing one leaves the public's part of the feed as it was, and it reaches the rangers' part only once it's been reported saved.
- A request asks to save only the public's version, once at most, and the fingerprint of any key. A saved version has no room for a note or an observer, and reads back the same.
- The ledger adds a sighting unless it's full, and replaces no other.
- Under another policy, what was saved gives the same version as blurring the real place and date at the stricter of the two levels.
- A sighting is due just when its period and `days` whole days have ended. A release marks just the due sightings as released in the ledger, each once, and leaves the others held.
- The same sightings are sorted alike, in whatever order they came.

**Resending.**
- A sighting with a key is saved or sent only after its fingerprint has been looked for, in memory and in the ledger, and not found. Meanwhile, no other request can use that key under that token.
- A request gets `already_published` just if its own fingerprint was found, and never if its taxon is unknown or its place is out of bounds.
- A fingerprint is recorded only along with its sighting, and always is if an accepted sighting has a key. A held sighting and its fingerprint are saved in one change.
- The ledger forgets only its oldest fingerprints, and a release leaves them as they were.
- If a save's outcome is reported as unknown, its fingerprint isn't looked up in the ledger until a later change has succeeded.

**The public's share.**
- No more than three quarters of the connections are counted as the public's, and one more is refused only if it would pass that. Giving one back frees that one and no other.
- Whenever a connection waits for a request, it's counted as the public's just if it's been answered and hasn't signed in. A client that has signed in is never refused for the share.

## What's only tested

No proof says that the steps above add up to the whole server's behavior, or covers a crash or a failing disk. None says that a request gets an answer, since the server could still panic, or drop a connection for using too much memory. Tests check those things, and each of these:

- **Starting.** The policy and tokens files are read correctly, the right ones are refused with the right exit code, and older data folders open. Every name that's accepted can sign in.
- **Blurring.** Each level's cells and periods have the right size, and nothing is blurred needlessly.
- **Requests.** Valid requests are accepted, the JSON is read and written correctly, and the limits and timeouts apply. A request that gets `too_long` has no other effect. Publishing a sighting takes little memory, whatever came before it.
- **Delivery.** The feed keeps what's added to it and wakes the subscribers, so that each sighting really arrives once and in order.
- **Holding.** What's saved is just the version that the request asked to save, and only once. A full ledger is logged.
- **Releasing.** Releases happen on time and under the present policy, and subscribers and `replay` get just what was released, once. So it's tested, and not proved, that a held sighting never goes out early.
- **Resending.** A key that was accepted is then recognized, 100,000 of each kind are remembered, and different tokens or keys have different fingerprints. A sighting that may have been saved never gets `not_saved`. So it's tested, and not proved, that a resent sighting is published just once.
- **Stopping.** The server notices the signal, begins no more releases, keeps subscribers until they've heard all that they're owed, and exits in time.
- **The public's share.** It's worked out from the number of connections that the server can really hold, and every way of closing gives one back. No subscriber is dropped to make room, and a request that gets `full` has no other effect.
- **Secrets.** No message carries a key, and the libraries log nothing while clients sign in, publish and are refused. No reply or refusal gives away a site, a blurred place or date, a hidden note, an observer or what rangers are watching. Two servers that differ in just those have to tell outsiders the same.

Nothing checks what the timing of replies gives away.

`stet test` runs the real server on a simulated network, clock and disk, from the files in [src/scenes](src/scenes), which has one for each subject. Those tests compare it with hand-written models, on the example policy and on generated ones. They also stop it, kill it, cut its power and fail its disk while it saves, releases and is sent one key twice.

`stet test --scripts` also runs the built server at full size, from the scripts in [test](test). They give it 100,000 species, 5,000 sites, 1,000 bounds, the longest requests and stalled subscribers. They hold, release and replay 100,000 sightings, race to resend 100,000 keys of each kind, use up its connections, and stop it during uploads.
