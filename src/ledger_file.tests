// Whole runs that read numbers.json and add to it, even while others change it.

import file_details
import json
import server/scenarios { CommandResult, read_file, remove_file, run_command, write_file }
import ./catalog { Wording }
import ./main { with_product }
import ./tool {
  Sample, change_at_each_operation, defines_command, expect_defines, expect_refusal, kettle,
  on_device, run_during, saved_ledger, saved_state, takeover_command,
}

test "a removed message's number stays empty until that message comes back" with scenarios {
  with_product(kettle, () => {
    expect run_command("ui").exit_code == 0
    write_file("ui/languages/de.json", "\{}")
    write_file("ui/languages/en.json", `{"lid": "Lid open"}`)
    expect run_command("ui").exit_code == 0
    write_file("ui/languages/en.json", `{"stop": "Stop", "lid": "Close the lid"}`)
    expect run_command("ui").exit_code == 0
    expect [1, 2, 3].map(number => on_device(number)[0]) == ["Close the lid", "(nothing)", "Stop"]

    write_file("ui/languages/en.json", `{"open": "Open"}`)
    expect run_command("ui").exit_code == 0
    expect [1, 2, 3].map(number => on_device(number)[0]) == ["(nothing)", "Open", "(nothing)"]
  })
}

test "any key keeps its number, and any text reaches the device" (key: Text, text: Wording)
    with scenarios {
  product = Sample {
    bank_size: text.size + 1,
    en: json.encode(Map.of_pairs([(copy key, "")])),
    de: json.encode(Map.of_pairs([(copy key, copy text)])),
  }

  with_product(product, () => {
    // The second build reads the key back from the ledger.
    for _ in 0..2 {
      expect run_command("ui").exit_code == 0
      expect on_device(1) == ["", text]
    }
  })
}

test "the ledger is only written once a message is new" with scenarios {
  numbers = `{"stop":3,   "gone":5, "go":1}`
  product = Sample { en: `{"go": "Go", "stop": "Stop"}`, de: `{"stop": "Halt"}`, numbers }
  with_product(product, () => {
    write_file(
      "ui/strtab.json",
      `{"bank_size": 32, "languages": [{"tag": "en"}, {"tag": "de", "fallback": "en"}]}`,
    )
    expect run_command("ui") == CommandResult {
      exit_code: 0,
      stdout: """
        Language  Translated  From fallback
        en                 2              0
        de                 1              1

        Bank  Used  Free
        0       13    19

        Space                     Bytes
        Strings, without sharing     16
        Shared as equal strings      -3
        Shared as endings             0
        Free in banks                19
        Header and index             61
        Table                        93

        Checked 2 messages in 2 languages: both writers' tables return the same bytes.
        The old writer's table takes 93 bytes, with 1 bank.

        """,
    }

    expect read_file("ui/numbers.json") == numbers
    write_file("ui/languages/en.json", `{"rinse": "Rinse", "go": "Go", "stop": "Stop"}`)
    expect_defines(["MSG_GO 1", "MSG_STOP 3", "MSG_RINSE 6"])
    expect saved_ledger() == Map.of_pairs([("go", 1), ("stop", 3), ("gone", 5), ("rinse", 6)])
  })
}

const half_pair = "has half of a surrogate pair"

test "half a surrogate pair in a ledger is refused by every kind of run" with scenarios {
  command = each("ui", takeover_command, defines_command)
  with_product(Sample { en: `{"go": "Go"}`, numbers: `{"go": 1}` }, () => {
    expect run_command("ui").exit_code == 0
    write_file("ui/numbers.json", `{"go": 1, "t\udcfcr": 2}`)
    expect_refusal("numbers.json: {half_pair}", command)

    Sample { en: `{"go": "Go", "stop": "Stop"}`, numbers: `{"go": 1, "cup\ud83d": 2}` }.write()
    expect_refusal("numbers.json: {half_pair}", command)

    Sample { en: `{"go": "Go"}`, numbers: `{"go": 1, "t\ufffdr": 2}` }.write()
    write_file("ui/shipped.json", `{"go": 1, "t\udce4r": 2}`)
    expect_refusal("shipped.json: {half_pair}", command)
  })
}

test "a ledger may have a whole pair, a real U+FFFD, and a backslash before a u" with scenarios {
  numbers = `{"t\ufffdr": 2, "a\ud83d\ude00b": 4, "c\\udcfc": 9}`
  en = `{"a😀b": "x", "t�r": "y", "c\\udcfc": "z"}`
  with_product(Sample { en, numbers, shipped: numbers }, () => {
    expect_defines(["MSG_T_R 2", "MSG_A_B 4", "MSG_C_UDCFC 9"])
    expect read_file("ui/numbers.json") == numbers
  })
}

const unpulled = `{"lid": 1, "open": 2}`
const pulled = `{"lid": 1, "open": 2, "pulled": 3}`

const changed_ledger_refusal = CommandResult {
  exit_code: 1,
  stderr: "strtab: numbers.json has changed or gone since it was read, so run again\n",
}

const with_new_message = Sample {
  ..kettle,
  en: `{"lid": "Lid open", "open": "open", "stop": "Stop"}`,
  numbers: unpulled,
}

test "with no new message, a run leaves a pull alone, and goes on with the numbers that it read"
    with scenarios {
  command = each("ui", takeover_command, defines_command)
  with_product(kettle, () => {
    expect run_command("ui").exit_code == 0
    undisturbed = run_command(command)
    expect run_during(command, () => write_file("ui/numbers.json", pulled)) == undisturbed
    expect read_file("ui/numbers.json") == pulled
    expect on_device(2) == ["open", "offen"]
  })
}

test "with a new message, a run is refused if the ledger has changed or gone" with scenarios {
  command = each("ui", defines_command)
  change = each("pulled", "renumbered", "removed", "linked")
  with_product(kettle, () => {
    expect run_command("ui").exit_code == 0
    with_new_message.write()
    var changed = saved_state()
    run = run_during(command, () => {
      match change {
        "pulled" => write_file("ui/numbers.json", pulled)
        "renumbered" => write_file("ui/numbers.json", unpulled.replace("2", "3"))
        "removed" => remove_file("ui/numbers.json")
        else => {
          write_file("ui/pulled.json", pulled)
          remove_file("ui/numbers.json")
          file_details.make_symlink("pulled.json", "ui/numbers.json")
        }
      }

      changed = saved_state()
    })

    expect run == changed_ledger_refusal and saved_state() == changed
  })
}

test "running again after a pull gives the new message a number of its own" with scenarios {
  with_product(with_new_message, () => {
    expect run_during("ui", () => write_file("ui/numbers.json", pulled)) == changed_ledger_refusal
    expect_defines(["MSG_LID 1", "MSG_OPEN 2", "MSG_STOP 4"])
    expect saved_ledger().get("pulled") == 3
  })
}

// What becomes of a pull: the run reads it, is refused for it, overwrites it, or has saved already.
type PullEnding = was_read | refused | lost | came_after

test "whenever a pull comes, its lines are kept, unless it's at the last instant" with scenarios {
  command = each("ui", defines_command)
  with_product(kettle, () => {
    var endings = List<PullEnding>()
    change_at_each_operation(
      command,
      () => {
        remove_file("ui/strings.bin")
        with_new_message.write()
      },
      () => io.save("ui/numbers.json", pulled),
      run => {
        numbers = saved_ledger()
        if run == changed_ledger_refusal {
          expect read_file("ui/numbers.json") == pulled
          expect io.list_names("ui") == ["languages", "numbers.json", "strtab.json"]
          endings.push(:refused)
          return
        }

        expect run.exit_code == 0
        endings.push(match (numbers.get("pulled"), numbers.get("stop")) {
          (some(3), some(4)) => :was_read
          (some(3), none) => :came_after
          else => :lost
        })
      },
    )

    // No file system can compare and rename in one step. Once the ledger has been opened for the
    // last time, three are left: to read it, to see that it held still, and the rename.
    expect endings.count(ending => ending == :lost) == 3
    endings.dedup()
    expect endings == [:was_read, :refused, :lost, :came_after]
  })
}
