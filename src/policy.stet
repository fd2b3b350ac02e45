// Reads the charity's policy file.
import json { Json }
import ./taxa { Branch, Tree }

data PolicyFile is Json { taxa: List<Branch> }

pub type Policy { pub readonly tree: Tree }

pub data InvalidPolicy { reason: Text }

pub fn parse(text: [u8]) -> Policy fails InvalidPolicy {
  // This is strict, because a misspelled field would otherwise leave something unprotected.
  file = json.decode_strict<PolicyFile>(text) catch e { fail InvalidPolicy { reason: "{e}" } }
  tree = Tree.new(file.taxa) catch e {
    fail InvalidPolicy { reason: "{e.name} is in the tree twice" }
  }

  Policy { tree }
}
