{
  "groups": [
    { "name": "driving", "changes": [
      { "unit": "brakes",
        "from": { "version": "2.0", "bytes": 1800000 }, "to": { "version": "2.1", "bytes": 2000000 } },
      { "unit": "steering",
        "from": { "version": "7.3", "bytes": 1400000 }, "to": { "version": "7.4", "bytes": 1500000 } },
      { "unit": "motor",
        "from": { "version": "5.1", "bytes": 2900000 }, "to": { "version": "6.0", "bytes": 3000000 } }
    ] },
    { "name": "network", "changes": [
      { "unit": "central",
        "from": { "version": "4.0", "bytes": 23000000 }, "to": { "version": "4.1", "bytes": 24000000 } }
    ] },
    { "name": "doors", "changes": [
      { "unit": "door",
        "from": { "version": "1.4", "bytes": 480000 }, "to": { "version": "1.5", "bytes": 500000 } },
      { "unit": "mirror",
        "from": { "version": "1.0", "bytes": 60000 }, "to": { "version": "1.1", "bytes": 64000 } }
    ] },
    { "name": "display", "changes": [
      { "unit": "screen",
        "from": { "version": "11.2", "bytes": 880000000 }, "to": { "version": "12.0", "bytes": 900000000 } }
    ] }
  ]
}
