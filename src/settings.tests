import ./samples { edition_of, four_languages }

const product_settings = """
  \{"bank_size": 16, "languages": [
    \{"tag": "en"}, \{"tag": "de"}, \{"tag": "fr"}, \{"tag": "de-AT", "fallback": "de"}
  ]}
  """

// Adds a list of editions to the text of a strtab.json.
fn with_editions(settings: Str, editions: Str) -> Text {
  `{"editions": ` + editions + ", " + settings[1..]
}

pub fn with_languages(languages: Str) -> Settings {
  parse_settings(`{"bank_size": 8, "languages": [` + languages + `]}`)
}

test "a language falls back to the first, unless it names another" {
  listed = `{"tag": "en"}, {"tag": "de"}, {"tag": "fr"}, {"tag": "de-AT", "fallback": "de"}`
  expect with_languages(listed).languages == four_languages()
}

test "fallbacks can't go in a circle, or to a language that isn't there" {
  expect with_languages(
    `{"tag": "en", "fallback": "de"}, {"tag": "de", "fallback": "en"}`
  ) fails BadSettings { reason: "en falls back to de, which isn't listed before it" }
  expect with_languages(`{"tag": "en"}, {"tag": "de", "fallback": "de"}`) fails BadSettings {
    reason: "de falls back to de, which isn't listed before it",
  }
}

test "settings that a table can't hold are refused" {
  expect with_languages(`{"tag": "en"}, {"tag": "en"}`) fails BadSettings {
    reason: "en is listed twice",
  }

  languages = each(
    "",
    `{"tag": ""}`,
    `{"tag": "../en"}`,
    `{"tag": "sixteen-letters-"}`,
    `{"tag": "en", "falback": "de"}`,
  )
  expect with_languages(languages) fails BadSettings { .. }
}

test "a bank has 1 to 65,536 bytes, and there are up to 255 languages" {
  languages = List.filled_by(256, at => `{"tag": "l` + "{at}" + `"}`)
  expect with_languages(languages[..255].join(",")).languages.size == 255
  expect with_languages(languages.join(",")) fails BadSettings { .. }
  template = `{"bank_size": SIZE, "languages": [{"tag": "en"}]}`
  expect parse_settings(template.replace("SIZE", "65536")).bank_size == 65_536
  expect parse_settings(template.replace("SIZE", each("0", "65537"))) fails BadSettings { .. }
}

fn editions_in(listed: Str) -> List<Edition> {
  parse_settings(with_editions(product_settings, listed)).editions
}

test "an edition has its own order and limits, or else the product's bank size and 256 banks" {
  expect editions_in(`[{"name": "alps", "languages": ["de-AT", "en"]}]`)
    == [edition_of([3, 0], 16, max_banks: 256)]
  expect editions_in(`[{"name": "alps", "languages": ["fr"], "bank_size": 65536, "max_banks": 1}]`)
    == [edition_of([2], 65_536, max_banks: 1)]
  expect parse_settings(product_settings).editions
    == [Edition { name: none, languages: four_languages(), bank_size: 16, max_banks: 256 }]
}

test "there are 1 to 16 editions" {
  listed = List.filled_by(17, at => `{"name": "e` + "{at}" + `", "languages": ["en"]}`)
  expect editions_in("[{listed[..16].join(",")}]").size == 16
  expect editions_in("[{listed.join(",")}]") fails BadSettings { .. }
  expect editions_in(each("[]", "null", "[null]", `{}`)) fails BadSettings { .. }
}

test "an edition's name and languages can't be repeated, and its languages are the product's" {
  expect editions_in(
    `[{"name": "mini", "languages": ["de"]}, {"name": "MINI", "languages": ["en"]}]`
  ) fails BadSettings { reason: "edition MINI is listed twice, ignoring case" }
  expect editions_in(`[{"name": "a", "languages": ["de", "en", "de"]}]`) fails BadSettings {
    reason: "edition a has de twice",
  }

  expect editions_in(`[{"name": "a", "languages": ["DE"]}]`) fails BadSettings {
    reason: "edition a has DE, which isn't one of the languages",
  }
}

test "any other edition is refused" {
  fields = each(
    `"name": "a"`,
    `"languages": ["en"]`,
    `"name": "", "languages": ["en"]`,
    `"name": "../a", "languages": ["en"]`,
    `"name": "sixteen-letters-", "languages": ["en"]`,
    `"name": "a", "languages": []`,
    `"name": "a", "languages": ["en"], "bank_size": 0`,
    `"name": "a", "languages": ["en"], "bank_size": 65537`,
    `"name": "a", "languages": ["en"], "bank_size": null`,
    `"name": "a", "languages": ["en"], "max_banks": 0`,
    `"name": "a", "languages": ["en"], "max_banks": 257`,
    `"name": "a", "languages": ["en"], "max_banks": null`,
    `"name": "a", "languages": ["en"], "max_bank": 8`,
  )
  expect editions_in(`[{` + fields + `}]`) fails BadSettings { .. }
}

// The path of every value in a tree, at any depth.
fn paths_in(tree: json.Tree) -> List<List<Text>> {
  steps: List<(Text, json.Tree)> = match tree {
    :list(items) => List.filled_by(items.size, at => ("{at}", copy items[at]))
    :object(fields) =>
      List.filled_by(fields.names.size, at => (copy fields.names[at], copy fields.values[at]))
    else => []
  }

  var paths: List<List<Text>> = [[]]
  for (step, inner) in steps {
    for rest in paths_in(inner) { paths.push([copy step] + rest) }
  }

  paths
}

test "no setting can be null" {
  contents = with_editions(
    product_settings,
    `[{"name": "alps", "languages": ["de-AT"], "bank_size": 20, "max_banks": 1}]`,
  )
  expect parse_settings(contents).editions.size == 1

  every_setting = json.parse(contents).root().tree()
  for path in paths_in(every_setting) {
    var changed = copy every_setting
    _ = changed.edit_at(path.map(step => step[..]), value => { value = :null })
    expect parse_settings(changed.json()) fails BadSettings { .. }
  }
}
