// Runs of the command between drawn edits, compared with the model in history.tests.

import io
import server/scenarios { CommandResult, remove_file, run_command, set_disk_fault, write_file }
import ./history { Edit, Key, Product }
import ./main { with_product }
import ./samples { four_languages }
import ./tool { Sample, defines_command, expect_refusal, on_device, saved_ledger }

// How a build ends, after some edits. The disk fails once it has made `syncs` syncs. `printed` is a
// run of --defines in place of a build.
pub type Ending =
  | built
  | built_without_last_table
  | refused
  | printed
  | disk_fails(syncs: SyncCount)

pub type SyncCount = Int where 0 <= it <= 6
type Edits = List<Edit> where it.size <= 6
type History = List<(Edits, Ending)> where it.size <= 8

// The model fills in these files.
pub const blank = Sample { en: "\{}", de: "\{}", fr: "\{}", de_at: "\{}" }

// Each number that could have been given out, and one more.
fn drawn_numbers() -> List<Int> { List.filled_by(Key.all.size + 1, at => at + 1) }

// What the device shows for each of those, which is nothing until there's a table.
pub fn shown_for_each() -> List<List<Text>> {
  if not io.exists("ui/strings.bin") {
    return drawn_numbers().map(_ => List.filled(4, "(nothing)"))
  }

  drawn_numbers().map(number => on_device(number, four_languages()))
}

// Runs one build of the product's files, and compares the ledger and the table with the model.
pub fn build_and_compare(edit product: Product, ending: Ending) {
  for (tag, contents) in product.files() { write_file("ui/languages/{tag}.json", contents) }
  last_ledger = product.ledger()
  last_table = shown_for_each()
  match ending {
    :built => expect run_command("ui").exit_code == 0
    :built_without_last_table => {
      remove_file("ui/strings.bin")
      expect run_command("ui").exit_code == 0
    }
    :refused => {
      write_file("ui/languages/de-AT.json", `{"typo": ""}`)
      expect_refusal(`languages/de-AT.json: "typo" isn't a message, since en doesn't have it`)
      return
    }
    :printed => {
      product.number_new_messages()
      expect run_command(defines_command)
        == CommandResult { exit_code: 0, stdout: product.header() }
      expect saved_ledger() == product.ledger() and shown_for_each() == last_table
      return
    }
    :disk_fails(syncs) => {
      set_disk_fault(:error_after(syncs), optional: true)
      exit_code = run_command("ui").exit_code
      set_disk_fault(:ok)
      expect exit_code == 0 or exit_code == 2

      // A build that failed may have saved nothing, or just the ledger, but never just the table.
      if exit_code == 2 and shown_for_each() == last_table {
        if saved_ledger() != last_ledger { product.number_new_messages() }
        expect saved_ledger() == product.ledger()
        return
      }
    }
  }

  product.number_new_messages()
  expect saved_ledger() == product.ledger()
  expect shown_for_each() == drawn_numbers().map(number => product.shows(number))
}

fn play(builds: History) {
  with_product(blank, () => {
    var product = Product.new(), shipped = Map<Int, Text>()
    for (edits, ending) in builds {
      for change in edits { product.apply(change) }
      build_and_compare(edit product, ending)

      // This doesn't rely on the model or the ledger, but only on what devices have shown.
      for at, texts in shown_for_each() {
        if texts[0].cut(' ') is (key, some(_)) { expect shipped.get_or_insert(at + 1, key) == key }
      }
    }
  })
}

test "through any history of builds, a number never changes its message" (builds: History)
    with scenarios {
  play(builds)
}

test "a message can be removed, replaced, brought back and moved, however the builds end"
    with scenarios {
  ending =
    each(Ending.built, :built_without_last_table, :refused, :printed, :disk_fails(each(0..7)))
  play([
    ([:write(:lid, [:a]), :write(:door, [:b]), :translate(:door, :de, [:b])], :built),
    ([:remove(:door), :write(:stop, [])], ending),
    ([:remove(:stop), :write(:wait, [:a]), :move_to_top(:wait)], :built),
    ([:write(:stop, [:b]), :write(:door, [:a]), :write(:lid, [:b]), :move_to_top(:door)], :built),
  ])
}
