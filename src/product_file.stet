// The files in a product's folder, and their names.

// A table's edition is none if the product lists no editions.
pub type ProductFile =
  | settings
  | ledger
  | shipped
  | language(tag: Text)
  | table(edition: Text?)
  | unchecked(edition: Text?)

fn table_name(edition: Text?) -> Text {
  if edition is some(name) { "strings-{name}.bin" } else { "strings.bin" }
}

// Its name in the folder that holds it.
fn ProductFile.last_name(self) -> Text {
  match self {
    :settings => "strtab.json"
    :ledger => "numbers.json"
    :shipped => "shipped.json"
    :language(tag) => "{tag}.json"
    :table(edition) => table_name(edition)
    :unchecked(edition) => "{table_name(edition)}.unchecked"
  }
}

// Its name from the top of the product's folder.
pub fn ProductFile.name(self) -> Text {
  if self is :language(_) { "languages/{@last_name()}" } else { @last_name() }
}

// This can't use `name`, since text can only fill in one name of a Path, and never a slash. A link
// at a name that's filled in has to stay inside the folder just before it. That keeps a language's
// link inside languages/, while languages/ itself, which is written out, may go up and back.
pub fn ProductFile.path_in(self, folder: Path) -> Path {
  if self is :language(_) { "{folder}/languages/{@last_name()}" } else { "{folder}/{@last_name()}" }
}

ProductFile is Shown {
  fn text(self) -> Text { @name() }
}
