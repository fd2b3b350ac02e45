# Reviews

## 2027-01-08, of 817eb84

### Bug: some time after a large release, no exact sighting can be published until a restart

**Input.** Use the example policy with `every_seconds` 1, and an empty folder. A volunteer signs in, and on that one connection:
1. Publishes this 10,000 times, and waits two seconds for the last of them to be released:
   `{"type":"publish","taxon":"kea","place":{"lat":-42.9455,"lon":171.565},"date":"2026-11-14"}`
2. Publishes the same with `tui`, which is exact, 10,000 times. All get `ok`.
3. Publishes one more exact sighting.

**The right answer** is `ok`, and subscribers hear it. The request is valid, README.md allows 100,000 held sightings in one release, and it sets no limit on exact ones. A whole month or quarter falls due at once, so large releases are to be expected.

**What it did.** It reset the connection with no reply, and logged `task stopped: Memory (its limit is 2048 KB, …)`. Every later exact sighting went the same way, on new connections, with or without a key, after a further release and after a 30-second wait. The server stayed up, kept its subscribers and accepted held sightings, so it looked healthy. Only a restart cleared it. An uploader that resends until it's answered, as README.md advises, would never finish.

It happened after one release of 7,500, and after each larger number that I tried, up to 100,000. It didn't after 7,000, or with 70 rounds of 3,000 released and 250 exact. The exact sightings needn't come quickly: one at a time did it too.

### Gaps for the owner to decide

README.md or NOTES.md allows each of these, but each could hurt a user.

1. **A normal stop during an upload loses the rangers' version.** I sent 500 keas at once, and SIGTERM after the fifth `ok`. In eight runs all 500 got `ok`, but a subscribed ranger heard only 8 to 12 before being disconnected. The other exact places and notes are gone, and a resend gets `already_published`. Changing a protection or a token takes just such a restart. A kill does the same to the one sighting being saved (7 runs of 8). Should rangers stay connected until the uploads have ended?
2. **A slip that stays within bounds goes out exact.** A black robin with a `lon` of -176.275 for Rangatira's -176.175 reached the public at once, with its true latitude. So did a kea dated 2026-03-11 for 2026-11-03, with its true place.
3. **A sighting that's already due can be tied to its walk.** With a tui, an overdue kea and another tui, the next release had that kea alone, just after the two exact places.
4. **One stranger can take the public's whole share, and slow uploads.** On a server with 512 open files, one address held all 240 places, and the next subscriber got `full`. Rangers could still sign in, even with 200 silent connections more. With 100 connections repeating a `replay` over 100,000 sightings, 15,000 publishes took 16 s instead of 1.5 s. Under such a flood, a bulk upload once went 60 s without a reply, and a sign-in once took 12 s.
5. **One volunteer can push out everyone's keys.** After 100,000 keyed exact sightings from another token, which took 1.4 s, a resend got `ok` again.
6. **Simple keys can be guessed,** as NOTES.md asks about. With the data folder and the plain tokens, I found which volunteer had sent the key `"1"`.
7. **Tight bounds narrow a cell,** for anyone who knows them. A kakapo in the cell from 49° to 48° south can only be in its northern tenth under the example's bounds. Rule 3 doesn't mention that.

### What else I tried, and found nothing in

All of it was on the built server.
- **Requests:** odd keys (escapes, half surrogates, NUL, 64 and 66 bytes), dates from year 0 to 9999, odd numbers, deep JSON, lines of 4,096 and 4,097 bytes, lines that resemble HTTP, and a sighting sent back as a request.
- **Tokens and policies:** padded, hashed, repeated and non-ASCII tokens, and trees up to the deepest that's accepted (256).
- **Repeats and races:** three uploaders with the same 3,000 keys across two restarts, resets during a save, a half-closed connection, 1,000 subscribers and 1,000 uploaders.
- **Storage:** each file cut short, damaged or removed, a folder that's replaced in use or reached through a link, two servers on one folder, and a limit on file size that's later lifted. A log that's cut short after a kill loses what was cut, and the server logs that it trimmed it.
- **Sizes:** 400,000 exact keys, and 100,000 held and 100,000 released with 100,000 species and 5,000 sites. That server took 12 s to restart, or 27 s with 10,000 more protections.

### What's called proved

I made four slips in a copy, and `stet prove` still passed: the vault saved an extra, different record; it kept just one key; it reported an uncertain save as `not_saved`; and a release sent the public everything in the ledger, held sightings too. README.md now says that those parts are only tested.

## 2027-01-08, a second review, of 49c09a4

The code is the same as in the review above, so this one looked elsewhere.

### Bug, still there: exact sightings stop, and it doesn't take a large release

**Input.** Use the example policy with `every_seconds` 1, and an empty folder. On one volunteer's connection, publish the kea above 1,000 times and wait 1.1 seconds, ten times over. Once they've all been released, publish the tui 10,001 times.

**The right answer** is `ok` for each, as above.

**What it did.** The last tui had its connection reset with no reply, and the log said `task stopped: Memory`. So small releases add up, if no exact sighting comes between them. A fix should be tried on this input too.

### Bug, minor: someone whose name begins with `key:` can never sign in

**Input.** Add the line `key:ann 1 ann-example-token-0003` to README.md's tokens file, and send:
`{"type":"sign_in","token":"ann-example-token-0003"}`

**The right answer** is `signed_in`, since no document restricts names, and `doc:ann`, `token:1` and `Key:1` all work. Failing that, the server should exit with 2 at startup, as it does for other bad lines.

**What it did.** It started with no warning about the name. Each sign-in had its connection reset with no reply, and logged `task stopped: Panic at src/access.stet:120 "the token was verified"`. It did the same for a ranger. Other people could still sign in.

### More gaps for the owner to decide

README.md or NOTES.md allows each of these, but each could hurt a user.

1. **One volunteer can block every sensitive sighting for months.** I published 100,000 kakapo dated 2027-01-08, which aren't due until 8 April. After that token was withdrawn and the server restarted, a ranger's kea still got `not_saved`, no ranger heard it, and nothing was logged. There's no way to remove a held sighting, short of dropping the whole folder.
2. **A clock that's briefly wrong releases everything.** With the clock a year fast for two seconds, that day's kakapo went to the public a month early. After the clock was put right, it was also in a `replay` since a later day. A clock that started in 1970, and was then set, made a release at 13:37 instead of at midnight.
3. **With too little memory, sightings are accepted but never released.** Under `STET_MEMORY=64M`, 100,000 keyed keas got `ok`. Every release then failed with `memory is full`, which only the log shows, and the next kea got `not_saved`. 96M was enough. With names of 100 letters and a stricter policy, 128M wasn't, and 256M was. README.md doesn't say how much memory is needed.
4. **A burst drops subscribers that aren't slow.** When 1,000 connections each sent 15 tui at once, 19 of 20 rangers who had subscribed to everything got `fell_behind` ("you read too slowly"), though each was piped straight to a file. Exact sightings can't be replayed, so they lost those for good. With 300 connections sending 60 each, nobody was dropped.
5. **A `replay` that's incomplete still ends in a plain `ok`.** It gave 100,000 of the 461,096 that were released that day. It also left out a released korora once penguins were made stricter, and a released kea once that taxon was renamed. Someone who's catching up can't tell.
6. **A ranger's note on a kakapo reaches nobody.** The example blurs kakapo for rangers too, so one with the `ranger_note` "injured" got `ok`, and the note was dropped. The sender isn't told.
7. **A restart across a release delays it by a whole interval.** With `every_seconds` 604800, a server that started two seconds late kept an overdue kea for another week.

### What else I tried, and found nothing in

All of it was on the built server. I didn't try real power cuts, or go over what's called proved again.
- **A failing disk:** writes and syncs that gave I/O errors or no space, and syncs that took 5 s and 40 s, while five uploaders resent with keys and releases went on. The ranger, the public and a `replay` after a kill each had every sighting just once.
- **The clock:** midnight, the first moment of a date in the Chathams, the day that a sighting falls due, and steps back of a few seconds and of a year.
- **Timeouts:** silence for over 60 s from a stranger, a subscriber, a volunteer and a client that had unsubscribed, and half a line with and without sightings arriving.
- **Files:** some 50 other names and 18 odd tokens files, and policies with repeated fields, wrong types or a missing end. I also made the policy stricter and then looser, with sightings held and released.
- **Long runs:** 460,000 held sightings from 40 connections, across releases of 100,000 and with stalled replays, and 150,000 sightings with notes of 4 KB. 500 clients also asked for an 11 MB tree without reading it.
