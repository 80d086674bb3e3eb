// Whole runs that are refused for their settings or their texts, or for a missing file.

import json
import server/scenarios { CommandResult, remove_file, run_command, write_file }
import ./main { with_product }
import ./tool {
  Sample, defines_command, expect_defines, expect_refusal, kettle, saved_state, takeover_command,
}

test "a refused build says why, and changes nothing" with scenarios {
  (name, contents, message) = each(
    (
      "strtab.json",
      `{"bank_size": 0, "languages": [{"tag": "en"}]}`,
      `strtab.json: "bank_size": must be 1 to 65536`,
    ),
    (
      "languages/de.json",
      `{"lid": "Deckel ist offen"}`,
      `languages/de.json: "lid" takes 17 bytes, and a bank holds 16`,
    ),
    ("numbers.json", `{"lid": -1}`, `numbers.json: "lid": must be 0 to 65535`),
    ("numbers.json", `{"lid": 1, "open": 1}`, `numbers.json: "lid" and "open" both have number 1`),
    (
      "numbers.json",
      `{"lid": 65535}`,
      `"open" can't have a number, since 65535 has been given out`,
    ),
  )
  with_product(kettle, () => {
    write_file("ui/{name}", contents)
    expect_refusal(message)
    expect_refusal(message, defines_command)
  })
}

test "strings that need too many banks are refused, and use up no numbers" with scenarios {
  with_product(kettle, () => {
    expect run_command("ui").exit_code == 0
    write_file("ui/languages/de.json", "\{}")
    write_file(
      "ui/languages/en.json",
      json.encode(Map.of_pairs(List.filled_by(257, at => ("m{at}", at.zero_pad(9))))),
    )
    expect_refusal("the strings take 2570 bytes, and couldn't be packed into 256 banks")

    // Their numbers can still be printed.
    expect_defines(List.filled_by(257, at => "MSG_M{at} {at + 3}"))
  })
}

test "a missing ledger or language is never taken for an empty one" with scenarios {
  with_product(kettle, () => {
    write_file("new/strtab.json", kettle.settings())
    run = run_command("new")
    expect run.exit_code == 1 and run.stderr.starts_with("strtab: numbers.json is missing.")
    write_file("new/numbers.json", "\{}")
    write_file("new/languages/en.json", "\{}")
    expect run_command("new") == CommandResult {
      exit_code: 2,
      stderr: "strtab: new/languages/de.json: no such file or folder\n",
    }
  })
}

const go_and_stop = `{"go": "Go", "stop": "Stop"}`

test "a run that lacks the ledger or a language's file changes nothing" with scenarios {
  (name, exit_code) = each(("numbers.json", u8(1)), ("languages/de.json", u8(2)))
  with_product(Sample { en: go_and_stop, de: "\{}", numbers: `{"go": 1, "stop": 2}` }, () => {
    remove_file("ui/{name}")
    before = saved_state()
    run = run_command("ui")
    expect run.exit_code == exit_code and run.stdout == "" and run.stderr.contains(name)
    expect saved_state() == before
  })
}

test "--defines is refused once the last number has been given out" with scenarios {
  with_product(Sample { en: go_and_stop, numbers: `{"go": 65535}` }, () => {
    expect_refusal(`"stop" can't have a number, since 65535 has been given out`, defines_command)
  })
}

test "a fallback of null is refused, for any language" with scenarios {
  (languages, at) = each(
    (`{"tag": "en"}, {"tag": "de", "fallback": null}`, 1),
    (`{"tag": "en", "fallback": null}`, 0),
  )
  command = each("ui", takeover_command, defines_command)
  with_product(kettle, () => {
    write_file("ui/strtab.json", `{"bank_size": 32, "languages": [` + languages + `]}`)
    expect_refusal(`strtab.json: "languages[` + "{at}" + `].fallback": is null`, command)
  })
}

test "--defines refuses a key that the first language doesn't have" with scenarios {
  product = Sample { en: `{"go": "Go"}`, de: `{"gone": "Weg"}`, numbers: `{"go": 1, "gone": 2}` }

  with_product(product, () => {
    expect_refusal(
      `languages/de.json: "gone" isn't a message, since en doesn't have it`,
      defines_command,
    )
  })
}
