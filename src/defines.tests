import server/scenarios {
  CommandResult, check_all_or_nothing, check_concurrent, read_file_bytes, run_command,
  set_disk_fault, write_file,
}
import ./main { with_product }
import ./tool {
  Sample, SampleEdition, build_and_add_a_message, defines_command, expect_defines, expect_refusal,
  kettle, on_device, saved_state, takeover_command,
}

// Messages with these keys, numbered from 1.
fn with_keys(keys: [Text]) -> List<Message> {
  List.filled_by(keys.size, at => Message { number: at + 1, key: keys[at], translations: [""] })
}

test "each message has a line, and with none there's nothing" {
  expect header(with_keys(["door_open", "ok"])) == "#define MSG_DOOR_OPEN 1\n#define MSG_OK 2\n"
  expect header([]) == ""
}

test "a name has ASCII capitals and digits, and one underscore for any other code point" {
  (key, name) = each(
    ("menu.Wi-Fi", "MSG_MENU_WI_FI"),
    ("tür", "MSG_T_R"),
    ("tu\u{308}r", "MSG_TU_R"),
    ("", "MSG_"),
    ("azAZ09", "MSG_AZAZ09"),
    ("`\{@[/:", "MSG_______"),
    ("ßıſ\u{212a}٣", "MSG______"),
    ("a\u{0}\n\\😀", "MSG_A____"),
  )
  expect name_of(key) == name
}

test "of the pairs that share a name, the one whose higher number is lowest is named" {
  expect header(with_keys(["ok", "a-b", "A_b", "OK", "a.b"])) fails SharedName {
    name: "MSG_A_B",
    first_key: "a-b",
    second_key: "A_b",
  }
}

// The rest are whole runs.

test "--defines lists the messages by number, leaves out removed ones, and writes no table"
    with scenarios {
  product = Sample {
    bank_size: 32,
    en: `{"ok": "OK", "last": "Last", "door_open": "Door open", "blank": "", "tank": "Tank"}`,
    de: `{"door_open": "Tür offen"}`,
    numbers: `{"tank": 10, "door_open": 1, "descale": 3, "ok": 7, "last": 65535, "blank": 0}`,
  }

  with_product(product, () => {
    before = saved_state()
    expect_defines(["MSG_BLANK 0", "MSG_DOOR_OPEN 1", "MSG_OK 7", "MSG_TANK 10", "MSG_LAST 65535"])
    expect saved_state() == before
    expect_refusal("strings.bin is missing, so there's nothing to take over", takeover_command)
  })
}

test "--defines prints nothing if there are no messages" with scenarios {
  with_product(Sample { en: "\{}", numbers: `{"gone": 1}` }, () => { expect_defines([]) })
}

test "--defines makes a name of any key" with scenarios {
  product = Sample {
    en: `{"menu.Wi-Fi": "x", "tür": "x", "2 cups": "x", "": "x", "日本": "x", "a\n😀b": "x", "ß": "x"}`,
    numbers: `{"menu.Wi-Fi": 1, "tür": 2, "2 cups": 3, "": 4, "日本": 5, "a\n😀b": 6, "ß": 7}`,
  }

  with_product(product, () => {
    expect_defines([
      "MSG_MENU_WI_FI 1", "MSG_T_R 2", "MSG_2_CUPS 3", "MSG_ 4", "MSG___ 5", "MSG_A__B 6",
      "MSG__ 7",
    ])
  })
}

test "keys with the same name use up no numbers in --defines, and can still be built"
    with scenarios {
  numbers =
    each(`{"ok": 1, "door-open": 2, "Door_open": 3, "OK": 4}`, `{"door-open": 2, "Door_open": 3}`)
  product = Sample {
    bank_size: 32,
    en: `{"ok": "OK", "OK": "OK", "door-open": "Door open", "Door_open": "open"}`,
    numbers,
  }

  with_product(product, () => {
    expect_refusal(`"door-open" and "Door_open" would both be named MSG_DOOR_OPEN`, defines_command)
    expect run_command("ui") == CommandResult {
      exit_code: 0,
      stdout: """
        Language  Translated  From fallback
        en                 4              0

        Bank  Used  Free
        0       13    19

        Space                     Bytes
        Strings, without sharing     21
        Shared as equal strings      -3
        Shared as endings            -5
        Free in banks                19
        Header and index             49
        Table                        81

        Checked 4 messages in 1 language: both writers' tables return the same bytes.
        The old writer's table takes 81 bytes, with 1 bank.

        """,
    }
  })
}

test "--defines prints one list, even if no edition fits or a removed key has the same name"
    with scenarios {
  product = Sample {
    bank_size: 32,
    editions: [
      SampleEdition { name: "mini", languages: ["de"], bank_size: 4 },
      SampleEdition { name: "west", languages: ["en"], bank_size: 6, max_banks: 1 },
    ],
    en: `{"go": "Go", "stop": "Stop"}`,
    de: `{"stop": "Halt"}`,
    numbers: `{"STOP": 1, "go": 2, "stop": 3}`,
  }

  with_product(product, () => { expect_defines(["MSG_GO 2", "MSG_STOP 3"]) })
}

test "a number that --defines has printed stays with its message, whatever is edited next"
    with scenarios {
  with_product(kettle, () => {
    build_and_add_a_message()
    last_table = read_file_bytes("ui/strings.bin")
    expect_defines(["MSG_OPEN 2", "MSG_STOP 3"])
    expect read_file_bytes("ui/strings.bin") == last_table

    write_file("ui/languages/en.json", `{"erase": "Erase", "stop": "Stop", "open": "open"}`)
    expect run_command("ui").exit_code == 0
    expect [2, 3, 4].map(number => on_device(number)[0]) == ["open", "Stop", "Erase"]
  })
}

test "--defines prints no number that it couldn't record" with scenarios {
  with_product(kettle, () => {
    set_disk_fault(:full)
    run = run_command(defines_command)
    expect run.exit_code == 2 and run.stdout == ""
  })
}

test "after a kill, a power cut or a disk error, the numbers that --defines printed are kept"
    with scenarios {
  with_product(kettle, () => {
    build_and_add_a_message()
    check_all_or_nothing(defines_command)
  })
}

test "--defines and a build at once act as if one ran after the other" with scenarios {
  (first, second) = each((defines_command, "ui"), ("ui", defines_command))
  with_product(kettle, () => {
    build_and_add_a_message()
    check_concurrent(first, second)
  })
}
