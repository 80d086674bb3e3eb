// Whole runs in which a file is a link, or the folder is switched for another. test/links.sh has
// the links that only the built program can judge.

import file_details
import io
import server/scenarios { read_file_bytes, run_command, write_file }
import ./main { with_product }
import ./tool {
  Sample, build_and_add_a_message, change_at_each_operation, expect_refusal, kettle, old_product,
  on_device, run_during, saved_state,
}

test "a strings.bin that's a link is refused, so its target can't go stale" with scenarios {
  with_product(kettle, () => {
    expect run_command("ui").exit_code == 0
    io.rename("ui/strings.bin", "ui/firmware.bin")
    file_details.make_symlink("firmware.bin", "ui/strings.bin")
    write_file("ui/languages/de.json", `{"open": "auf"}`)
    expect_refusal("strings.bin is a link, so it wasn't replaced")
  })
}

test "whichever file is a link, it stays one, and its target isn't written over" with scenarios {
  name = each("strtab.json", "numbers.json", "strings.bin", "strings.bin.unchecked")
  has_target = each(true, false)
  with_product(kettle, () => {
    build_and_add_a_message()
    link: Path = "ui/{name}"
    if name == "strings.bin.unchecked" { write_file("ui/{name}", "another file") }
    if has_target { io.rename(link, "ui/target") } else { io.remove(link) }
    file_details.make_symlink("target", link)
    before = read_file_bytes("ui/target")
    last_table = read_file_bytes("ui/strings.bin")

    // A link can be read through, but never written through.
    is_built = name == "strtab.json" and has_target
    expect (run_command("ui").exit_code == 0) == is_built
    expect io.stat_no_follow(link)?.kind == :link
    expect read_file_bytes("ui/target") == before
    if is_built {
      expect on_device(3) == ["Stop", "Stop"]
    } else {
      expect read_file_bytes("ui/strings.bin") == last_table
    }
  })
}

// A second product, with the kettle's keys but its own texts and numbers.
const oven = Sample {
  bank_size: 32,
  en: `{"lid": "Hatch open", "open": "ajar"}`,
  de: `{"lid": "Luke auf"}`,
  numbers: `{"lid": 7, "gone": 1}`,
}

fn point_current_at(folder: Path) {
  io.remove("current")
  file_details.make_symlink(folder, "current")
}

test "a build whose link is pointed at another product leaves that one alone" with scenarios {
  with_product(kettle, () => {
    oven.write("other")
    point_current_at("ui")
    before = saved_state("other")
    run = run_during("current", () => point_current_at("other"))
    expect saved_state("other") == before
    expect run.exit_code == 0 and on_device(2) == ["open", "offen"]
  })
}

fn swap_products() {
  io.rename("ui", "spare")
  io.rename("other", "ui")
  io.rename("spare", "other")
}

// Sets up ui/ and other/ afresh. With links, each one's de.json leads to a file of its own, and
// the name that other/ uses is a stale file in ui/.
fn reset_both_folders(option: Str, has_links: Bool) {
  io.remove_tree("ui")
  io.remove_tree("other")
  old_product().write()
  if option != "--takeover" {
    write_file("ui/languages/en.json", `{"go": "Go", "open": "open"}`)
  }

  oven.write("other")
  point_current_at("ui")
  if has_links {
    io.rename("ui/languages/de.json", "ui/languages/new.json")
    file_details.make_symlink("new.json", "ui/languages/de.json")
    write_file("ui/languages/old.json", `{"go": "Fahr"}`)
    io.rename("other/languages/de.json", "other/languages/old.json")
    file_details.make_symlink("old.json", "other/languages/de.json")
  }
}

test "whenever its folder is switched, a run keeps to the one where it began" with scenarios {
  set_time_limit(120s)
  option = each("", "--takeover", "--defines")
  is_moved = each(false, true)
  has_links = each(false, true)
  with_product(kettle, () => {
    reset_both_folders(option, has_links)
    (ours, theirs) = (saved_state(), saved_state("other"))
    our_run = run_command("{option} ui")
    their_run = run_command("{option} other")
    (ours_after, theirs_after) = (saved_state(), saved_state("other"))
    expect our_run.exit_code == 0

    var has_begun = false
    change_at_each_operation(
      "{option} current",
      () => reset_both_folders(option, has_links),
      () => if is_moved { swap_products() } else { point_current_at("other") },
      run => {
        if is_moved { swap_products() }

        // A switch that comes before the run has opened its folder just chooses the other product.
        if not has_begun and run == their_run {
          expect saved_state() == ours and saved_state("other") == theirs_after
          return
        }

        has_begun = true
        expect saved_state("other") == theirs
        if has_links and run.exit_code == 2 {
          expect run.stdout == "" and saved_state() == ours
        } else {
          expect run == our_run and saved_state() == ours_after
        }
      },
    )

    expect has_begun
  })
}
