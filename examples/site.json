{
  "prices": {
    "a4": {"mono": 1, "color": 4},
    "a3": {"mono": 2, "color": 8}
  },
  "printers": {
    "desk": {
      "two_sided": true,
      "layouts": true,
      "paper_trays": {"1": "a4", "2": "a4"},
      "output_trays": ["top"]
    },
    "attic": {
      "paper_trays": {"1": "a3"},
      "output_trays": ["top"]
    },
    "hall": {
      "color": true,
      "two_sided": true,
      "layouts": true,
      "paper_trays": {"1": "a4", "2": "a3"},
      "output_trays": ["left", "right"]
    }
  }
}
