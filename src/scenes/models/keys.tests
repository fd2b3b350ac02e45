// A model of which keys are remembered. It uses none of the server's code.

pub type Label = Int where 1 <= it <= 3

// Each list has the latest two keys of its kind, with their senders.
pub data Remembered { held: List<Text> = [], others: List<Text> = [] }

pub fn Remembered.has(self, key: Text) -> Bool { @held.has(key) or @others.has(key) }

pub fn Remembered.add(edit self, key: Text, is_held: Bool) {
  edit list = if is_held { @held } else { @others }
  list.push(key)
  if list.size > 2 { _ = list.remove(0) }
}
