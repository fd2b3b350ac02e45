import json

const sample_tree = `
  [
    {"name": "birds", "members": [
      {"name": "parrots", "members": [{"name": "kea"}]},
      {"name": "tui"}
    ]},
    {"name": "reptiles", "members": [{"name": "tuatara"}]}
  ]
  `

fn tree_of(text: Str) -> Tree { Tree.new(json.decode<List<Branch>>(text)) }

test "a taxon is within itself and the groups above it, and no others" {
  tree = tree_of(sample_tree)
  names = ["birds", "parrots", "kea", "tui", "reptiles", "tuatara"]
  (name, expected) = each(
    ("kea", "birds parrots kea"),
    ("parrots", "birds parrots"),
    ("tui", "birds tui"),
    ("tuatara", "reptiles tuatara"),
  )
  taxon = tree.find(name) else panic("it's in the tree")
  groups = names.filter(other => tree.find(other) is some(group) and taxon.is_within(group))
  expect groups.join(" ") == expected
  expect tree.find("moa") is none
}

// Each group-N holds leaf-N and then the next group.
test "a taxon is within its groups however deep it is" {
  var branches = List<Branch>()
  for depth in reverse 0..30 {
    members = [Branch { name: "leaf-{depth}" }] + branches
    branches = [Branch { name: "group-{depth}", members }]
  }

  tree = Tree.new(branches)
  for depth in 0..30 {
    leaf = tree.find("leaf-{depth}") else panic("it's in the tree")
    for other in 0..30 {
      group = tree.find("group-{other}") else panic("it's in the tree")
      expect leaf.is_within(group) == (other <= depth)
      expect not group.is_within(leaf)
    }
  }
}

test "a name can be in the tree only once" {
  expect tree_of(
    `[{"name": "kea"}, {"name": "parrots", "members": [{"name": "kea"}]}]`
  ) fails RepeatedName { name: "kea" }
}

test "a name has one spelling" {
  expect Name.of(each("", "Kea", "kākā", "black robin")) is none
}
