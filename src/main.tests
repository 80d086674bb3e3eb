// The command line, and a plain build. Each feature has its own file of tests, and tool.tests has
// the helpers that they share.

import server/scenarios { read_file, read_file_bytes, run_command, write_file }
import ./tool { Sample, kettle, on_device, saved_state }

// Runs a test's commands on a machine that has this product in ui/.
pub fn with_product(product: Sample, scene: fn()) {
  scenarios.run(main, autostart: false, () => {
    product.write()
    scene()
  })
}

test "a build saves the table and the numbers, and prints the report and the check" with scenarios {
  with_product(kettle, () => {
    run = run_command("ui")
    expect run.exit_code == 0 and run.stderr == ""
    expect run.stdout.starts_with("Language  Translated  From fallback\n")
    expect run.stdout.ends_with("The old writer's table takes 109 bytes, with 3 banks.\n")
    expect on_device(1) == ["Lid open", "Lid open"] and on_device(2) == ["open", "offen"]
    expect read_file("ui/numbers.json") == "\{\n  \"lid\": 1,\n  \"open\": 2\n}\n"
    expect read_file_bytes("ui/strings.bin.unchecked") is none

    first = saved_state()
    expect run_command("ui") == run and saved_state() == first
  })
}

test "the folder can be named in any of the usual ways" with scenarios {
  folder = each("ui/", "ui/.", "./ui", "ui/./", "ui/languages/..")
  with_product(kettle, () => {
    expect run_command(folder).exit_code == 0
    expect on_device(2) == ["open", "offen"]
  })
}

test "a file in languages/ that the settings don't list is ignored" with scenarios {
  with_product(Sample { en: `{"go": "Go"}` }, () => {
    write_file("ui/languages/de.json", `{"open": "offen"}`)
    expect run_command("ui").exit_code == 0 and on_device(1) == ["Go", "(nothing)"]
  })
}

test "--defines can't be given with --takeover" with scenarios {
  with_product(kettle, () => {
    before = saved_state()
    run = run_command("--defines --takeover ui")
    expect run.exit_code == 2 and run.stdout == ""
    expect run.stderr.contains("--takeover and --defines can't be given together")
    expect saved_state() == before
  })
}
