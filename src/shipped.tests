// Whole runs that check the ledger against shipped.json.

import file_details
import server/scenarios { CommandResult, read_file, remove_file, run_command, write_file }
import ./main { with_product }
import ./tool { Sample, defines_command, expect_refusal, kettle, on_device, saved_state }

// A product that shipped with go as 1 and stop as 2, and has since swapped stop for erase.
const revised = Sample { en: `{"go": "Go", "erase": "Erase"}`, shipped: `{"go": 1, "stop": 2}` }

test "a ledger that has moved or lost a shipped number is refused" with scenarios {
  merged = each(`{"go": 1, "erase": 2}`, `{"go": 1}`)
  with_product(Sample { ..revised, numbers: merged }, () => {
    for command in ["ui", defines_command] {
      expect_refusal(`shipped.json has "stop" as number 2, but numbers.json doesn't`, command)
    }
  })
}

test "the ledger may have more keys than shipped.json, which is left as it is" with scenarios {
  recorded = each(`{"go": 1, "stop": 2, "erase": 3}`, `{"stop": 2, "go": 1}`)
  with_product(Sample { ..revised, numbers: recorded }, () => {
    expect run_command("ui") == CommandResult {
      exit_code: 0,
      stdout: """
        Language  Translated  From fallback
        en                 2              0

        Bank  Used  Free
        0        9     7

        Space                     Bytes
        Strings, without sharing      9
        Shared as equal strings       0
        Shared as endings             0
        Free in banks                 7
        Header and index             39
        Table                        55

        Checked 2 messages in 1 language: both writers' tables return the same bytes.
        The old writer's table takes 55 bytes, with 1 bank.

        """,
    }

    expect [1, 2, 3].map(number => on_device(number)[0]) == ["Go", "(nothing)", "Erase"]
    expect read_file("ui/shipped.json") == `{"go": 1, "stop": 2}`
  })
}

test "a lost line is named, even if the table shows it or its key would get the same number again"
    with scenarios {
  has_table = each(true, false)
  with_product(kettle, () => {
    expect run_command("ui").exit_code == 0
    io.copy_file("ui/numbers.json", "ui/shipped.json")
    if not has_table { remove_file("ui/strings.bin") }
    write_file("ui/numbers.json", `{"lid": 1}`)
    expect_refusal(`shipped.json has "open" as number 2, but numbers.json doesn't`)
  })
}

test "shipped.json is refused for whatever numbers.json would be, under its own name"
    with scenarios {
  contents = each(`{"go": 1, "stop": 1}`, `{"go": 1, "go": 1}`, `{"go": 65536}`, "null", "[]", "")
  with_product(Sample { ..kettle, numbers: contents }, () => {
    as_ledger = run_command("ui").stderr.trim().strip_prefix("strtab: numbers.json: ")
    Sample { ..revised, numbers: `{"go": 1, "stop": 2}`, shipped: contents }.write()
    expect_refusal("shipped.json: {as_ledger else panic("the ledger wasn't refused")}")
  })
}

test "a shipped.json that can't be read is never taken for a missing one" with scenarios {
  kind = each("folder", "broken link", "denied")
  with_product(kettle, () => {
    match kind {
      "folder" => io.make_folders("ui/shipped.json")
      "broken link" => file_details.make_symlink("gone.json", "ui/shipped.json")
      else => {
        write_file("ui/shipped.json", "\{}")
        scenarios.main_host().edit_disk(disk => { disk.denied = ["ui/shipped.json"] })
      }
    }

    before = saved_state()
    run = run_command("ui")
    expect run.exit_code == 2 and run.stdout == ""
    expect run.stderr.starts_with("strtab: ui/shipped.json: ")
    expect saved_state() == before
  })
}
