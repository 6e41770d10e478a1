[
  { "type": "wont_start", "unit": "motor", "version": "6.0" },
  { "type": "silence", "unit": "mirror", "at": 40, "seconds": 10 }
]
