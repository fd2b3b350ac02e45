# Reviews

## 2027-01-08, of 817eb84

### Bug: some time after a large release, no exact sighting can be published until a restart

**Input.** Use the example policy with `every_seconds` 1, and an empty folder. A volunteer signs in, and on that one connection:
1. Publishes this 10,000 times, and waits two seconds for the last of them to be released:
   `{"type":"publish","taxon":"kea","place":{"lat":-42.9455,"lon":171.565},"date":"2026-11-14"}`
2. Publishes the same with `tui`, which is exact, 10,000 times. All get `ok`.
3. Publishes one more exact sighting.

**The right answer** is `ok`, and subscribers hear it. The request is valid, README.md allows 100,000 held sightings in one release, and it sets no limit on exact ones. A whole month or quarter falls due at once, so large releases are to be expected.

**What it did.** It reset the connection with no reply, and logged `task stopped: Memory (its limit is 2048 KB, …)`. Every later exact sighting went the same way, on new connections, with or without a key, after a further release and after a 30-second wait. The server stayed up, kept its subscribers and accepted held sightings, so it looked healthy. Only a restart cleared it. An uploader that resends until it's answered, as README.md advises, would never finish.

It happened after one release of 7,500, and after each larger number that I tried, up to 100,000. It didn't after 7,000, or with 70 rounds of 3,000 released and 250 exact. The exact sightings needn't come quickly: one at a time did it too.

### Gaps for the owner to decide

README.md or NOTES.md allows each of these, but each could hurt a user.

1. **A normal stop during an upload loses the rangers' version.** I sent 500 keas at once, and SIGTERM after the fifth `ok`. In eight runs all 500 got `ok`, but a subscribed ranger heard only 8 to 12 before being disconnected. The other exact places and notes are gone, and a resend gets `already_published`. Changing a protection or a token takes just such a restart. A kill does the same to the one sighting being saved (7 runs of 8). Should rangers stay connected until the uploads have ended?
2. **A slip that stays within bounds goes out exact.** A black robin with a `lon` of -176.275 for Rangatira's -176.175 reached the public at once, with its true latitude. So did a kea dated 2026-03-11 for 2026-11-03, with its true place.
3. **A sighting that's already due can be tied to its walk.** With a tui, an overdue kea and another tui, the next release had that kea alone, just after the two exact places.
4. **One stranger can take the public's whole share, and slow uploads.** On a server with 512 open files, one address held all 240 places, and the next subscriber got `full`. Rangers could still sign in, even with 200 silent connections more. With 100 connections repeating a `replay` over 100,000 sightings, 15,000 publishes took 16 s instead of 1.5 s. Under such a flood, a bulk upload once went 60 s without a reply, and a sign-in once took 12 s.
5. **One volunteer can push out everyone's keys.** After 100,000 keyed exact sightings from another token, which took 1.4 s, a resend got `ok` again.
6. **Simple keys can be guessed,** as NOTES.md asks about. With the data folder and the plain tokens, I found which volunteer had sent the key `"1"`.
7. **Tight bounds narrow a cell,** for anyone who knows them. A kakapo in the cell from 49° to 48° south can only be in its northern tenth under the example's bounds. Rule 3 doesn't mention that.

### What else I tried, and found nothing in

All of it was on the built server.
- **Requests:** odd keys (escapes, half surrogates, NUL, 64 and 66 bytes), dates from year 0 to 9999, odd numbers, deep JSON, lines of 4,096 and 4,097 bytes, lines that resemble HTTP, and a sighting sent back as a request.
- **Tokens and policies:** padded, hashed, repeated and non-ASCII tokens, and trees up to the deepest that's accepted (256).
- **Repeats and races:** three uploaders with the same 3,000 keys across two restarts, resets during a save, a half-closed connection, 1,000 subscribers and 1,000 uploaders.
- **Storage:** each file cut short, damaged or removed, a folder that's replaced in use or reached through a link, two servers on one folder, and a limit on file size that's later lifted. A log that's cut short after a kill loses what was cut, and the server logs that it trimmed it.
- **Sizes:** 400,000 exact keys, and 100,000 held and 100,000 released with 100,000 species and 5,000 sites. That server took 12 s to restart, or 27 s with 10,000 more protections.

### What's called proved

I made four slips in a copy, and `stet prove` still passed: the vault saved an extra, different record; it kept just one key; it reported an uncertain save as `not_saved`; and a release sent the public everything in the ledger, held sightings too. README.md now says that those parts are only tested.
