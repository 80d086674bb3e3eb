import ./settings { with_languages }

fn read_pair(en: Str, de: Str) -> Catalog {
  var ledger = Ledger.of(Map.of_pairs([("gone", 9), ("off", 4)]))
  settings = with_languages(`{"tag": "en"}, {"tag": "de"}`)
  read_catalog(settings, edit ledger, tag => copy (if tag == "en" { en } else { de }).bytes)
}

test "messages get the ledger's numbers, and their gaps are kept" {
  catalog = read_pair(`{"on": "On", "off": "Off", "end": "."}`, `{"end": "", "on": "An"}`)
  expect catalog.messages == [
    Message { number: 4, key: "off", translations: ["Off", none] },
    Message { number: 10, key: "on", translations: ["On", "An"] },
    Message { number: 11, key: "end", translations: [".", ""] },
  ]
}

test "a text has to fit in a bank with its zero byte" {
  expect read_pair(`{"on": "1234567"}`, `{}`).messages.size == 1
  expect read_pair(`{"on": "On"}`, `{"on": "üüüü"}`) fails BadTranslations {
    tag: "de",
    reason: `"on" takes 9 bytes, and a bank holds 8`,
  }
}

test "a table holds 65,535 messages, though with 0 there's a number for one more" {
  settings = with_languages(`{"tag": "en"}`)
  var ledger = Ledger.of(Map.of_pairs([("m0", 0)]))
  var texts = Map.of_pairs(List.filled_by(65_535, at => ("m{at}", "")))
  catalog = read_catalog(settings, edit ledger, _ => json.encode(texts).into_bytes())
  expect catalog.messages.size == 65_535

  texts["last"] = ""
  expect read_catalog(
    settings,
    edit ledger,
    _ => json.encode(texts).into_bytes(),
  ) fails BadTranslations { tag: "en", reason: "has 65536 messages, and a table holds 65535" }
}

test "a translation of an unknown key is refused" {
  expect read_pair(`{"on": "On"}`, `{"om": "An"}`) fails BadTranslations {
    tag: "de",
    reason: `"om" isn't a message, since en doesn't have it`,
  }
}

test "a zero byte, a repeated key or anything but text is refused" {
  de = each(
    `{"on": "A\u0000n"}`,
    `{"on": "An", "on": "Ein"}`,
    `{"on": null}`,
    `{"on": "\ud800"}`,
    "",
  )
  expect read_pair(`{"on": "On"}`, de) fails BadTranslations { tag: "de", .. }
}
