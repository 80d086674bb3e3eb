// These tests call the real C code.

import ./samples { english, english_and_german, message, numbered }

test "the old writer's table, byte for byte" {
  messages = [message(2, ["On", "An"]), message(300, ["OK", none])]
  written = Legacy.write(8, english_and_german(), messages)
  expect written.bank_count == 2
  expect written.bytes == concat([
    "STRT",
    [8, 0, 0, 0],
    [2, 0],
    [2, 0],
    [2],
    "en".pad_end(16, '\0'),
    "de".pad_end(16, '\0'),
    [2, 0, 44, 1],
    [0, 0, 0, 0, 3, 0, 1, 0, 0, 1, 3, 0],
    "On\0An\0",
    [0xff, 0xff],
    "OK\0OK\0",
    [0xff, 0xff],
  ])
}

test "a string and its zero byte may fill a bank, but no more" {
  expect Legacy.write(4, english(), numbered(["abc"])).bank_count == 1
  expect Legacy.write(4, english(), numbered(["abcd"])) fails :text_too_long
}

test "the old writer stops at 256 banks" {
  expect Legacy.write(2, english(), numbered(List.filled(256, "a"))).bank_count == 256
  expect Legacy.write(2, english(), numbered(List.filled(257, "a"))) fails :out_of_banks
}

test "the old writer refuses a source that it can't follow" {
  expect Legacy.write(8, english(), [message(2, ["a"]), message(2, ["b"])]) fails :bad_source
  expect Legacy.write(8, english(), [message(1, [none])]) fails :bad_source
  expect Legacy.write(8, english(), [message(1, ["a", "b"])]) fails :bad_source
  expect Legacy.write(8, [Language { tag: "en", fallback: 0 }], []) fails :bad_source
  expect Legacy.write(8, [Language { tag: "a".repeat(16), fallback: none }], []) fails :bad_source
}
