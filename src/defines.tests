// Messages with these keys, numbered from 1.
fn with_keys(keys: [Text]) -> List<Message> {
  List.filled_by(keys.size, at => Message { number: at + 1, key: keys[at], translations: [""] })
}

test "each message has a line, and with none there's nothing" {
  expect header(with_keys(["door_open", "ok"])) == "#define MSG_DOOR_OPEN 1\n#define MSG_OK 2\n"
  expect header([]) == ""
}

test "a name has ASCII capitals and digits, and one underscore for any other code point" {
  (key, name) = each(
    ("menu.Wi-Fi", "MSG_MENU_WI_FI"),
    ("tür", "MSG_T_R"),
    ("tu\u{308}r", "MSG_TU_R"),
    ("", "MSG_"),
    ("azAZ09", "MSG_AZAZ09"),
    ("`\{@[/:", "MSG_______"),
    ("ßıſ\u{212a}٣", "MSG______"),
    ("a\u{0}\n\\😀", "MSG_A____"),
  )
  expect name_of(key) == name
}

test "of the pairs that share a name, the one whose higher number is lowest is named" {
  expect header(with_keys(["ok", "a-b", "A_b", "OK", "a.b"])) fails SharedName {
    name: "MSG_A_B",
    first_key: "a-b",
    second_key: "A_b",
  }
}
