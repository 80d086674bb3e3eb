// Whole runs that check the table that they're about to replace.

import server/scenarios { read_file_bytes, run_command, write_file }
import ./main { with_product }
import ./samples { english_and_german, write_old }
import ./tool { expect_refusal, kettle, on_device }

test "a build over the old writer's table needs all of its numbers, and keeps them" with scenarios {
  with_product(kettle, () => {
    shipped = [samples.message(20, ["Lid open", none]), samples.message(21, ["Descale", none])]
    write_file("ui/strings.bin", write_old(16, english_and_german(), shipped).bytes)
    write_file("ui/numbers.json", `{"lid": 20}`)
    expect_refusal("strings.bin has message 21, which has to be added to numbers.json")

    write_file("ui/numbers.json", `{"lid": 20, "descale": 21}`)
    expect run_command("ui").exit_code == 0
    expect [20, 21, 22].map(number => on_device(number)[0]) == ["Lid open", "(nothing)", "open"]
  })
}

test "a message that shipped as number 0 keeps it" with scenarios {
  with_product(kettle, () => {
    shipped = [samples.message(0, ["Lid", none])]
    write_file("ui/strings.bin", write_old(16, english_and_german(), shipped).bytes)
    expect_refusal("strings.bin has message 0, which has to be added to numbers.json")

    write_file("ui/numbers.json", `{"lid": 0}`)
    expect run_command("ui").exit_code == 0
    expect [0, 1].map(number => on_device(number)[0]) == ["Lid open", "open"]
  })
}

test "a file that isn't a table isn't replaced" with scenarios {
  with_product(kettle, () => {
    write_file("ui/strings.bin", "some other firmware image")
    expect_refusal("strings.bin isn't a string table, so it wasn't replaced")
  })
}

test "a damaged table can't vouch for the ledger" with scenarios {
  with_product(kettle, () => {
    expect run_command("ui").exit_code == 0
    var damaged = read_file_bytes("ui/strings.bin") else panic("there's no table")
    damaged[10] = 1  // The header now counts one message, which hides number 2.
    write_file("ui/strings.bin", damaged)
    write_file("ui/numbers.json", `{"lid": 1}`)
    write_file("ui/languages/en.json", `{"lid": "Lid open", "erase": "Erase", "open": "open"}`)
    expect_refusal("strings.bin isn't a string table, so it wasn't replaced")
  })
}

test "a file that only starts with a table isn't replaced" with scenarios {
  with_product(kettle, () => {
    expect run_command("ui").exit_code == 0
    first_part = read_file_bytes("ui/strings.bin") else panic("there's no table")
    write_file("ui/strings.bin", concat([first_part, "the rest of a firmware image"]))
    expect_refusal("strings.bin isn't a string table, so it wasn't replaced")
  })
}
