// How much the server keeps. Tests pass smaller limits, so that they can reach them.

pub data Limits {
  max_behind: Size,  // A subscriber that falls further behind than this is disconnected.
  max_held: Size,    // This many can be held, and so released at once. As many are kept for replay.
  max_keys: Size,    // This many keys of held sightings are remembered, and as many others.
}

pub const standard_limits = Limits { max_behind: 10_000, max_held: 100_000, max_keys: 100_000 }
