// These tests call the real C code.

import ./samples {
  english, english_and_german, four_languages, message, numbered, shown, write_old,
}

test "the old writer's table, byte for byte" {
  messages = [message(2, ["On", "An"]), message(300, ["OK", none])]
  written = write_old(8, english_and_german(), messages)
  expect written.bank_count == 2
  expect written.bytes == concat([
    "STRT",
    [8, 0, 0, 0],
    [2, 0],
    [2, 0],
    [2],
    "en".pad_end(16, '\0'),
    "de".pad_end(16, '\0'),
    [2, 0, 44, 1],
    [0, 0, 0, 0, 3, 0, 1, 0, 0, 1, 3, 0],
    "On\0An\0",
    [0xff, 0xff],
    "OK\0OK\0",
    [0xff, 0xff],
  ])
}

test "a string and its zero byte may fill a bank, but no more" {
  expect write_old(4, english(), numbered(["abc"])).bank_count == 1
  expect write_old(4, english(), numbered(["abcd"])) fails :text_too_long
}

test "the old writer stops at 256 banks" {
  expect write_old(2, english(), numbered(List.filled(256, "a"))).bank_count == 256
  expect write_old(2, english(), numbered(List.filled(257, "a"))) fails :out_of_banks
}

test "the old writer refuses a source that it can't follow" {
  expect write_old(8, english(), [message(2, ["a"]), message(2, ["b"])]) fails :bad_source
  expect write_old(8, english(), [message(1, [none])]) fails :bad_source
  expect write_old(8, english(), [message(1, ["a", "b"])]) fails :bad_source
  expect write_old(8, [Language { tag: "en", position: 0, fallback: 0 }], []) fails :bad_source
  expect write_old(
    8,
    [Language { tag: "a".repeat(16), position: 0, fallback: none }],
    [],
  ) fails :bad_source
}

test "the old writer follows fallbacks through languages that its table leaves out" {
  languages = four_languages()
  austrian_and_french = [languages[3], languages[2]]
  messages = [
    message(1, ["Too long for a bank", "Januar", "Janvier", "Jaenner"]),
    message(2, ["Go", "Los", none, none]),
    message(3, ["OK", none, "", none]),
  ]
  bytes = Legacy.write(8, austrian_and_french, languages, messages).bytes
  expect bytes[13..].starts_with("de-AT")
  expect shown(bytes, languages, 1) == ["(nothing)", "(nothing)", "Janvier", "Jaenner"]
  expect shown(bytes, austrian_and_french, 2) == ["Los", "Go"]
  expect shown(bytes, austrian_and_french, 3) == ["OK", ""]
  expect Legacy.write(8, austrian_and_french, english(), []) fails :bad_source
}

fn two_messages() -> List<u8> {
  write_old(8, english_and_german(), [message(2, ["On", "An"]), message(300, ["OK", none])]).bytes
}

test "the lookup finds what the old writer wrote, and nothing else" {
  expect shown(two_messages(), english_and_german(), 2) == ["On", "An"]
  expect shown(two_messages(), english_and_german(), 300) == ["OK", "OK"]
  expect shown(two_messages(), english(), each(1, 3, 299, 65_535)) == ["(nothing)"]
  expect shown(two_messages(), [Language { tag: each("e", "eng"), position: 0, fallback: none }], 2)
    == ["(nothing)"]
}

test "a number is in use if the lookup finds it in any language, even if it's 0" {
  var bytes = two_messages()
  expect Device.load(bytes, english_and_german()).numbers_in_use() == [2, 300]

  // The numbers start at 45, and the first message's place in English at 49.
  bytes[45] = 0
  bytes[49] = 0xff
  expect Device.load(bytes, english_and_german()).numbers_in_use() == [0, 300]
  expect Device.load(bytes, english()).numbers_in_use() == [300]
}

test "the lookup refuses a string that runs into the next bank" {
  var bytes = write_old(4, english(), numbered(["abc", "d"])).bytes
  expect bytes.ends_with(concat(["abc\0d\0", [0xff, 0xff]]))
  bytes[bytes.size - 5] = 'x'
  expect shown(bytes, english(), 1) == ["(nothing)"]
  expect shown(bytes, english(), 2) == ["d"]
}

test "the lookup refuses a table that's cut short" {
  bytes = two_messages()
  for size in 0..bytes.size { expect shown(bytes[..size], english(), 2) == ["(nothing)"] }
}

test "a damaged table never gives a string that's larger than a bank" (position: u8, byte: u8) {
  var bytes = two_messages()
  bytes[Int(position) % bytes.size] = byte
  for found in Device.load(bytes, english_and_german()).look_up(each(2, 300)) {
    if found is some(text) { expect text.size < 8 }
  }
}
