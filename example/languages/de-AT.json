{
  "add_cream": "Obers zugeben"
}
