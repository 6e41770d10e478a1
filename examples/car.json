{
  "parked_seconds": 3600,
  "battery": { "charge_wh": 420, "start_wh": 300, "awake_watts": 90 },
  "lines": [
    { "name": "backbone", "bytes_per_second": 2000000 },
    { "name": "chassis", "bytes_per_second": 60000, "gateway": "central" },
    { "name": "body", "bytes_per_second": 30000, "gateway": "central" },
    { "name": "door-wire", "bytes_per_second": 2000, "gateway": "door" }
  ],
  "units": [
    { "name": "central", "line": "backbone", "version": "4.0", "has_spare": true,
      "bytes_per_second": 800000, "joules_per_mb": 5, "restart_seconds": 12 },
    { "name": "screen", "line": "backbone", "version": "11.2", "has_spare": true,
      "bytes_per_second": 2000000, "joules_per_mb": 4, "restart_seconds": 30 },
    { "name": "brakes", "line": "chassis", "version": "2.0", "has_spare": false,
      "bytes_per_second": 50000, "joules_per_mb": 200, "restart_seconds": 4 },
    { "name": "steering", "line": "chassis", "version": "7.3", "has_spare": false,
      "bytes_per_second": 40000, "joules_per_mb": 200, "restart_seconds": 4 },
    { "name": "motor", "line": "chassis", "version": "5.1", "has_spare": true,
      "bytes_per_second": 50000, "joules_per_mb": 150, "restart_seconds": 6 },
    { "name": "door", "line": "body", "version": "1.4", "has_spare": false,
      "bytes_per_second": 20000, "joules_per_mb": 100, "restart_seconds": 2 },
    { "name": "mirror", "line": "door-wire", "version": "1.0", "has_spare": false,
      "bytes_per_second": 2000, "joules_per_mb": 300, "restart_seconds": 1 },
    { "name": "lights", "line": "body", "version": "3.3", "has_spare": false,
      "bytes_per_second": 20000, "joules_per_mb": 100, "restart_seconds": 2 }
  ]
}
