{
  "door_open": "Tür offen",
  "open": "offen",
  "tank_empty": "Wassertank leer",
  "empty": "leer",
  "add_cream": "Sahne zugeben"
}
