# Notes

## Open questions
None.

## Rules that must always hold
1. Nobody is shown a place or a date more precisely than a protection allows. When several apply, the strictest wins.
2. Two sightings with the same blurred version reach the same public subscribers, however small their areas.
3. A blurred sighting gives away nothing but its taxon, its cell and its period. Even the amount of blur doesn't say where in the cell, or when in the period, it was. README.md lists what still gives hints.
4. A sighting that's identified only to a group is protected at least as well as any member of that group would be.
5. The public never sees a note for rangers, or who made a sighting. Nobody sees a note on a sighting that's blurred for them, and no message carries a key.
6. Only volunteers and rangers can publish, and only rangers get the rangers' version.
7. A subscriber gets every sighting of its group that was in its area, once and in order, however many of its subscriptions match, or else is disconnected. In a normal stop, one that keeps up loses no accepted sighting. For the public and volunteers, this rule and the next count a held sighting as published at its release.
8. A request affects only the sightings that are published after it, so a subscription begins at its `ok`. One that's refused has no effect, except that some refusals close the connection.
9. Nobody is sent anything about a place that's out of bounds.
10. No token under 16 bytes ever signs in. Every name that the server starts with can sign in with a valid token and role.
11. The public never holds more than its share of connections, and gets back each one that closes or signs in.
12. Until its release, a held sighting makes no difference to what the public is sent. A release is the same in whatever order its sightings were published.
13. Every held sighting that got `ok` is in exactly one release, and never an early one, whatever crashes or restarts come between.
14. No note, no observer, and no place finer than the public's is ever written to disk. Nor is a token or a key, which could give those away. A key's fingerprint, which is a one-way hash of the key and its token, is allowed, since the data folder alone gives away neither. This goes by the public's level when a sighting was published: a stricter policy doesn't blur what's already on disk, which a looser one may need again.
15. While its key is remembered, a sighting is published just once, however often it's resent, even on two connections at once. Nobody gets `already_published` unless a sighting with their token and that key really was accepted, whatever fails in between. One that was saved without a reply counts as accepted.
16. Whatever was published or released before, a running server with a working disk answers a valid `publish`.

## Other rules

### Requests
- A request needs its line break, and a blank line is `not_json`. One with an unknown or repeated field is a `bad_request`, so a misspelled note isn't silently lost. An optional field that's null counts as left out.
- A `publish` gets the first of these refusals that applies: `bad_request`, `not_signed_in`, `future_date`, `unknown_taxon`, `out_of_bounds`, `already_published`, `not_saved`.
- A date is refused until it has begun at UTC+13:45, which is summer time in the Chatham Islands. The season is that of the sighting's date, and not of the day that it's published.
- A place can't have a `lat` of 90, and the 180th meridian is written as a `lon` of -180. An area's edge there can be 180 or -180, and includes such a place either way.
- A volunteer who subscribes gets the public's version, even of their own sightings. Signing in again changes the connection's role, for the subscriptions that it already has too.
- Clients can ask for the species tree, but not for the bounds, the seasons or the sites.

### Keys
- Sightings have no ids, so one that's published twice without a key is sent twice.
- Keys are compared byte for byte, once their JSON escapes have been read. A resend doesn't make its key any newer, and a sighting without a key pushes no key out.
- A request waits while another with its token and key is being saved, and is answered by how that ends. While the server can't tell whether that one was saved, it closes the connection without a reply, since `not_saved` might be untrue. Other keys aren't affected.
- A sighting whose save was left in doubt isn't sent to rangers. If it was saved after all, it's still released, so rangers can then find it only by `replay`.

### Releases
- A release is saved before it's sent. After a crash between the two, only `replay` has it.
- A release that can't be saved is skipped, and the server logs that. If nobody has subscribed or signed in, a stop may also cut one short. Either way its sightings wait for the next, unless it was saved after all.
- If the clock jumps past some releases while the server runs, the last of them happens at once. `replay` goes by the date on which it really happened.
- A held sighting is still released if the bounds no longer include it. A policy that came and went while it was held has no effect on it.
- A `replay` gives what was kept when it was asked for, however slowly it's read. New sightings wait until its `ok`.

### Connections
- A client that has neither signed in nor subscribed is disconnected after 60 seconds of silence. So is any client that stops partway through a line, or reads nothing of what it's being sent, for that long. One that closes its sending side is disconnected at once, even if it has subscribed.
- A full server may drop a client that's slow to send a request, to make room for a newcomer, but never one that has subscribed or signed in.
- When the public has its whole share, a request that closes its connection anyway still gets its own error, such as `wrong_token` or `not_json`, and not `full`.
- A connection that the server ends stops counting as the public's once its replies have been written, though its socket may linger for a few seconds.
- Wrong tokens are slowed (`try_later`) only if they come straight from the Internet, and not through a tunnel or a VPN.

### Files that the server refuses, by exiting with 2
- A policy is refused if it has an unknown field, an unknown or repeated taxon, or a level that's stricter for rangers than for the public. A taxon's name is 1 to 100 lower-case ASCII letters, digits and hyphens, as in `black-robin`.
- It's refused if a site or an area of `bounds` is 180° wide or more, since a site with its west and east swapped would protect everything but itself. Write such an area in parts, or from -180 to 180 to go all round the globe. From 180 to -180 is refused.
- It's refused if `bounds` is empty or null, or if a site overlaps none of them, and then the server names that site.
- A tokens file is refused if a name has two roles, or one other than 1 or 2. If the tokens come through a pipe, and that name has a valid role too, the server starts, and the token with the other role gets `wrong_token`.
- A plain tokens file is refused if it has a token under 16 bytes, and the server names its owner and not the token. If that token comes through a pipe, or is listed only by its `sha256:` hash, the server starts, and it gets `wrong_token`.
