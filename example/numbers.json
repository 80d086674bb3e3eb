{
  "door_open": 1,
  "open": 2,
  "descale": 3,
  "tank_empty": 4,
  "empty": 5,
  "add_cream": 6,
  "ok": 7
}
