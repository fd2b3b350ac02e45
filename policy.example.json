{
  "taxa": [
    {"name": "birds", "members": [
      {"name": "parrots", "members": [{"name": "kea"}, {"name": "kaka"}, {"name": "kakapo"}]},
      {"name": "songbirds", "members": [{"name": "tui"}, {"name": "black-robin"}]},
      {"name": "penguins", "members": [{"name": "hoiho"}, {"name": "korora"}]}
    ]},
    {"name": "reptiles", "members": [{"name": "tuatara"}, {"name": "jewelled-gecko"}]}
  ],
  "bounds": [
    {"south": -41.7, "west": 172.0, "north": -34.0, "east": 178.7},
    {"south": -48.1, "west": 166.3, "north": -40.4, "east": 174.5},
    {"south": -44.5, "west": -177.0, "north": -43.5, "east": -175.7}
  ],
  "hold": {"days": 7, "every_seconds": 86400},
  "sensitive": [
    {"taxon": "kakapo", "blur": {"public": "region", "rangers": "local"}},
    {"taxon": "reptiles", "blur": {"public": "district", "rangers": "exact"}}
  ],
  "seasons": [
    {"taxon": "kea", "months": {"from": 7, "to": 1}, "blur": {"public": "district", "rangers": "exact"}},
    {"taxon": "penguins", "months": {"from": 8, "to": 3}, "blur": {"public": "local", "rangers": "exact"}}
  ],
  "sites": [
    {
      "name": "Rangatira Island",
      "area": {"south": -44.36, "west": -176.19, "north": -44.33, "east": -176.16},
      "blur": {"public": "district", "rangers": "exact"}
    },
    {
      "name": "An invented hoiho colony",
      "area": {"south": -45.872, "west": 170.731, "north": -45.871, "east": 170.733},
      "taxon": "hoiho",
      "months": {"from": 9, "to": 2},
      "blur": {"public": "district", "rangers": "exact"}
    }
  ]
}
