{
  "racks": [
    {"name": "east", "nodes": ["e1", "e2", "e3"]},
    {"name": "west", "nodes": ["w1", "w2"]},
    {"name": "north", "nodes": ["n1", "n2"]}
  ],
  "transfer_limit": 1,
  "blocks": [
    {"name": "backups", "size": 6, "on": ["e1", "w1", "n1"]},
    {"name": "invoices", "size": 2, "on": ["e3", "w2", "n2"]},
    {"name": "mail", "size": 3, "on": ["w1", "w2", "n2"]},
    {"name": "photos", "size": 4, "on": ["e1", "e2", "w1"]},
    {"name": "videos", "size": 8, "on": ["e2", "e3", "n1"]}
  ],
  "events": [
    {"at": 20, "action": "power_off", "rack": "east"},
    {"at": 150, "action": "power_on", "rack": "east"},
    {"at": 180, "action": "retire", "node": "w1"},
    {"at": 200, "action": "wipe", "node": "n2"}
  ],
  "network": {"max_delay": 2, "loss_percent": 5},
  "ticks": 300
}
