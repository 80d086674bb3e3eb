{
  "door_open": "Door open",
  "open": "open",
  "tank_empty": "Water tank empty",
  "empty": "empty",
  "add_cream": "Add cream",
  "ok": "OK"
}
