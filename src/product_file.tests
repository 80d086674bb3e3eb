test "a file's path is its name inside the folder" {
  (file, name) = each(
    (ProductFile.settings, "strtab.json"),
    (ProductFile.ledger, "numbers.json"),
    (ProductFile.shipped, "shipped.json"),
    (ProductFile.language("de-AT"), "languages/de-AT.json"),
    (ProductFile.table(none), "strings.bin"),
    (ProductFile.table("Alps"), "strings-Alps.bin"),
    (ProductFile.unchecked(none), "strings.bin.unchecked"),
    (ProductFile.unchecked("Alps"), "strings-Alps.bin.unchecked"),
  )
  expect file.name() == name and "{file.path_in("ui")}" == "ui/{name}"
}
