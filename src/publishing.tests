// Whole builds that fail the comparison, overlap or are cut off. editions.tests has those that
// write several tables.

import server/scenarios { check_all_or_nothing, check_concurrent, run_command, write_file }
import ./legacy { Device, Legacy }
import ./main { with_product }
import ./samples { english_and_german, write_old }
import ./tool { build_and_add_a_message, kettle, on_device }

test "a table that fails the comparison doesn't replace the last good one" with scenarios {
  with_product(kettle, () => {
    expect run_command("ui").exit_code == 0
    write_file("ui/languages/de.json", `{"open": "auf"}`)
    Legacy.write.answer_next(write_old(16, english_and_german(), [
      samples.message(1, ["Lid open", "Deckel"]),
    ]))
    run = run_command("ui")
    expect run.exit_code == 3
    expect run.stderr
      == `strtab: message 1 ("lid") in de is "Deckel" in the old writer's table, `
        + `but "Lid open" in strings.bin.unchecked`
        + "\n"
    expect on_device(2) == ["open", "offen"]
  })
}

test "a table with a stray number doesn't replace the last good one" with scenarios {
  with_product(kettle, () => {
    expect run_command("ui").exit_code == 0
    write_file("ui/languages/de.json", `{"open": "auf"}`)
    Device.numbers_in_use.answer_next([1, 2, 9])
    run = run_command("ui")
    expect run.exit_code == 3
    expect run.stderr
      == "strtab: strings.bin.unchecked has a message 9, but the old writer's table doesn't\n"
    expect on_device(2) == ["open", "offen"]
  })
}

test "two builds at once act as if one ran after the other" with scenarios {
  with_product(kettle, () => check_concurrent("ui", "ui"))
}

// The ledger may be ahead of the table, since it's saved first. If it were ever behind, or damaged,
// the run that finishes the work would be refused.
test "after a kill, a power cut or a disk error, the table is the old one or the new"
    with scenarios {
  with_product(kettle, () => {
    build_and_add_a_message()
    check_all_or_nothing("ui", ignored_files: ["ui/numbers.json", "ui/strings.bin.unchecked"])
  })
}
