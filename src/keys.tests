type Word = Text where it.size <= 64

test "each token and key has its own fingerprint, wherever one ends and the other begins" (
  start: Word,
  middle: Word,
  end: Word,
) {
  fingerprint = Keyspace(start).fingerprint(middle + end)
  expect (Keyspace(start + middle).fingerprint(end) == fingerprint) == middle.is_empty()
  expect (Keyspace(start).fingerprint(end) == fingerprint) == middle.is_empty()
  expect (Keyspace(start + middle).fingerprint(middle + end) == fingerprint) == middle.is_empty()
}
