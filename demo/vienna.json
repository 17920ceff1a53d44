{
  "id": "vienna",
  "musicians": ["Ana Ruiz", "Ben Okafor"],
  "steps": [
    {
      "name": "coach",
      "run": "./supplier book", "check": "./supplier has", "undo": "./supplier cancel",
      "arrangement": {"kind": "coach", "from": "Friday 09:00", "to": "Friday 14:00"}
    },
    {
      "name": "freight",
      "run": "./supplier book", "check": "./supplier has", "irreversible": true,
      "arrangement": {"kind": "freight", "to": "Thursday's truck"},
      "musicians": ["Ben Okafor"]
    },
    {
      "name": "hotel",
      "run": "./supplier book", "check": "./supplier has",
      "arrangement": {"kind": "hotel", "from": "Hotel Post", "to": "Hotel Adler"},
      "phone": "Hotel Adler, 555 0142", "timeout_seconds": 300
    }
  ]
}
