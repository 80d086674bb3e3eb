// Whole runs of products that list editions.

import file_details
import io
import json
import server/scenarios {
  CommandResult, check_all_or_nothing, check_concurrent, read_file_bytes, remove_file, run_command,
  write_file,
}
import ./drawn_histories { blank, build_and_compare, shown_for_each }
import ./history { Edit, Product }
import ./legacy { Device, Legacy }
import ./main { with_product }
import ./samples { Choice, english_and_german, four_languages, positions_in, write_old }
import ./tool {
  Sample, SampleEdition, defines_command, expect_refusal, on_device, saved_state, takeover_command,
}

const alps = SampleEdition { name: "alps", languages: ["de-AT"], bank_size: 20, max_banks: 1 }
const west = SampleEdition { name: "west", languages: ["fr", "en"] }

const clock = Sample {
  bank_size: 48,
  editions: [alps, west],
  en: `{"jan": "January", "start": "start", "restart": "Restart", "ok": "OK"}`,
  de: `{"jan": "Januar", "start": "start", "restart": "Neustart"}`,
  fr: `{"jan": "Janvier", "start": "marche"}`,
  de_at: `{"jan": "Jaenner"}`,
}

fn list_editions(editions: List<SampleEdition>) {
  write_file("ui/strtab.json", Sample { ..clock, editions }.settings())
}

test "each edition gets its own table and report, in a build or a takeover" with scenarios {
  with_product(clock, () => {
    run = run_command("ui")
    expect run == CommandResult {
      exit_code: 0,
      stdout: """
        Edition alps (banks: 1 of 1)

        Language  Translated  From fallback
        de-AT              1              3

        Bank  Used  Free
        0       20     0

        Space                     Bytes
        Strings, without sharing     26
        Shared as equal strings       0
        Shared as endings            -6
        Free in banks                 0
        Header and index             49
        Table                        69

        Checked 4 messages in 1 language: both writers' tables return the same bytes.
        The old writer's table takes 89 bytes, with 2 banks.

        Edition west (banks: 1 of 256)

        Language  Translated  From fallback
        fr                 2              2
        en                 4              0

        Bank  Used  Free
        0       34    14

        Space                     Bytes
        Strings, without sharing     51
        Shared as equal strings     -11
        Shared as endings            -6
        Free in banks                14
        Header and index             77
        Table                       125

        Checked 4 messages in 2 languages: both writers' tables return the same bytes.
        The old writer's table takes 173 bytes, with 2 banks.

        """,
    }

    expect [1, 3, 4].map(number => on_device(number, four_languages(), "strings-alps.bin")[3])
      == ["Jaenner", "Neustart", "OK"]
    expect on_device(1, four_languages(), "strings-west.bin")
      == ["January", "(nothing)", "Janvier", "(nothing)"]
    expect io.list_names("ui").filter(name => name.starts_with("strings"))
      == ["strings-alps.bin", "strings-west.bin"]

    first = saved_state()
    expect run_command(takeover_command) == run and saved_state() == first
    write_file("ui/languages/de.json", `{"jan": "Januar", "start": "start", "restart": "Restart"}`)
    expect_refusal(
      `message 3 in de-AT is "Neustart" in strings-alps.bin, but would be "Restart"`,
      takeover_command,
    )
  })
}

const full = SampleEdition { name: "full", languages: ["en", "de"] }
const mini = SampleEdition { name: "mini", languages: ["de"], bank_size: 6, max_banks: 2 }

const pump = Sample {
  bank_size: 32,
  editions: [full, mini],
  en: `{"go": "Start the pump", "stop": "Stop", "unit": "pieces"}`,
  de: `{"go": "Lauf", "unit": ""}`,
  numbers: `{"go": 1, "gone": 2, "stop": 3}`,
}

test "an edition's banks may be too small for texts that it doesn't show" with scenarios {
  with_product(Sample { ..pump, editions: [mini] }, () => {
    expect run_command("ui") == CommandResult {
      exit_code: 0,
      stdout: """
        Edition mini (banks: 2 of 2)

        Language  Translated  From fallback
        de                 2              1

        Bank  Used  Free
        0        5     1
        1        5     1

        Space                     Bytes
        Strings, without sharing     11
        Shared as equal strings       0
        Shared as endings            -1
        Free in banks                 2
        Header and index             44
        Table                        56

        Checked 3 messages in 1 language: both writers' tables return the same bytes.
        The old writer's table takes 56 bytes, with 2 banks.

        """,
    }
  })
}

test "the first edition that doesn't fit its device is named" with scenarios {
  twin = SampleEdition { ..mini, name: "also" }
  tight = [mini, twin].map(edition => SampleEdition { ..edition, max_banks: 1 })
  with_product(Sample { ..pump, editions: [full] + tight }, () => {
    expect_refusal("edition mini: the strings take 10 bytes, and couldn't be packed into 1 bank")
    Sample { ..pump, editions: [full, mini, twin], de: `{"go": "Lauf"}` }.write()
    expect_refusal(`edition mini: "unit" takes 7 bytes in de, and a bank holds 6`)
  })
}

test "editions whose names differ only in case are refused" with scenarios {
  with_product(Sample { ..pump, editions: [mini, SampleEdition { ..full, name: "MINI" }] }, () => {
    expect_refusal("strtab.json: edition MINI is listed twice, ignoring case")
  })
}

test "the ledger needs every number in an edition's last table" with scenarios {
  with_product(pump, () => {
    shipped = [samples.message(1, ["", "Lauf"]), samples.message(9, ["", "Halt"])]
    languages = english_and_german()
    write_file("ui/strings-mini.bin", Legacy.write(5, languages[1..], languages, shipped).bytes)
    expect_refusal("strings-mini.bin has message 9, which has to be added to numbers.json")
  })
}

// Builds both of the clock's editions, and then changes a text in each.
fn build_editions_and_reword() {
  expect run_command("ui").exit_code == 0
  write_file("ui/languages/de-AT.json", `{"jan": "Jan"}`)
  write_file("ui/languages/fr.json", `{"jan": "Janv"}`)
}

fn edition_tables() -> List<List<u8>?> {
  ["alps", "west"].map(name => read_file_bytes("ui/strings-{name}.bin"))
}

fn table_with(number: Int) -> List<u8> {
  write_old(8, english_and_german(), [samples.message(number, ["Halt", none])]).bytes
}

test "any edition's last table is guarded, and so is a leftover strings.bin" with scenarios {
  (name, command) = each(
    ("strings-alps.bin", "ui"),
    ("strings-west.bin", "ui"),
    ("strings.bin", "ui"),
    ("strings.bin", takeover_command),
    ("strings-west.bin", defines_command),
    ("strings.bin", defines_command),
  )
  with_product(clock, () => {
    expect run_command("ui").exit_code == 0
    write_file("ui/{name}", table_with(9))
    expect_refusal("{name} has message 9, which has to be added to numbers.json", command)
    write_file("ui/{name}", "some other firmware image")
    expect_refusal("{name} isn't a string table, so it wasn't replaced", command)
    io.rename("ui/{name}", "ui/firmware.bin")
    file_details.make_symlink("firmware.bin", "ui/{name}")
    expect_refusal("{name} is a link, so it wasn't replaced", command)
  })
}

test "strings.bin is left as it is, and an unlisted edition's table is ignored" with scenarios {
  with_product(clock, () => {
    write_file("ui/strings.bin", table_with(1))
    write_file("ui/strings-north.bin", table_with(9))
    write_file("ui/numbers.json", `{"halt": 1}`)
    expect run_command("ui").exit_code == 0 and run_command(takeover_command).exit_code == 0
    expect read_file_bytes("ui/strings.bin") == table_with(1)
    expect read_file_bytes("ui/strings-north.bin") == table_with(9)
  })
}

test "a takeover needs every edition's table, with its own bank size and order" with scenarios {
  with_product(clock, () => {
    build_editions_and_reword()
    list_editions([west, alps])
    expect_refusal(
      `message 1 in fr is "Janvier" in strings-west.bin, but would be "Janv"`,
      takeover_command,
    )
    list_editions([west, SampleEdition { ..alps, bank_size: 48 }])
    expect_refusal(
      "the bank size is 20 in strings-alps.bin, but 48 in strtab.json",
      takeover_command,
    )
    list_editions([alps, SampleEdition { ..west, languages: ["en", "fr"] }])
    expect_refusal(
      `the languages are ["fr", "en"] in strings-west.bin, but ["en", "fr"] in strtab.json`,
      takeover_command,
    )
    remove_file("ui/strings-west.bin")
    expect_refusal("strings-west.bin is missing, so there's nothing to take over", takeover_command)
  })
}

test "a language that no edition shows is still checked, but needn't fit in a table"
    with scenarios {
  big = SampleEdition { name: "big", languages: ["en"], bank_size: 64, max_banks: 1 }
  with_product(Sample { ..pump, editions: [big] }, () => {
    write_file("ui/languages/de.json", `{"go": "` + "a".repeat(32) + `"}`)
    expect_refusal(`languages/de.json: "go" takes 33 bytes, and a bank holds 32`)

    blanks = List.filled_by(257, at => ("m{at}", ""))
    one_to_a_bank = List.filled_by(257, at => ("m{at}", at.zero_pad(31)))
    write_file("ui/languages/en.json", json.encode(Map.of_pairs(blanks)))
    write_file("ui/languages/de.json", json.encode(Map.of_pairs(one_to_a_bank)))
    expect run_command("ui").exit_code == 0
  })
}

test "if the last edition fails the comparison, no edition's table is replaced" with scenarios {
  with_product(clock, () => {
    build_editions_and_reword()
    before = edition_tables()
    Device.numbers_in_use.answer_next([1, 2, 3, 4])
    Device.numbers_in_use.answer_next([1, 2, 3, 4, 9])
    run = run_command("ui")
    expect run.exit_code == 3
    expect run.stderr
      == "strtab: strings-west.bin.unchecked has a message 9, but the old writer's table doesn't\n"
    expect edition_tables() == before
  })
}

test "if the last edition can't be saved, no edition's table is replaced" with scenarios {
  with_product(clock, () => {
    build_editions_and_reword()
    before = edition_tables()
    file_details.make_symlink("strings-alps.bin", "ui/strings-west.bin.unchecked")
    expect run_command("ui").exit_code == 2
    expect edition_tables() == before
  })
}

// One edition may be replaced without the other, so each is watched in turn.
test "after a kill, a power cut or a disk error, each edition's table is the old one or the new"
    with scenarios {
  set_time_limit(120s)
  other = each("alps", "west")
  with_product(clock, () => {
    build_editions_and_reword()
    check_all_or_nothing("ui", ignored_files: [
      "ui/strings-{other}.bin",
      "ui/strings-alps.bin.unchecked",
      "ui/strings-west.bin.unchecked",
    ])
  })
}

test "two builds of editions at once act as if one ran after the other" with scenarios {
  set_time_limit(120s)
  first = each("ui", takeover_command)
  with_product(clock, () => {
    build_editions_and_reword()
    check_concurrent(first, "ui")
  })
}

type Choices = List<Choice> where 1 <= it.size <= 3

test "any editions show what a build without editions does" (edits: List<Edit>, choices: Choices)
    with scenarios {
  var product = Product.new(), editions = List<SampleEdition>()
  for change in edits { product.apply(change) }
  for at, choice in choices {
    languages = positions_in(choice).map(position => copy four_languages()[position].tag)
    editions.push(SampleEdition { name: "e{at}", languages, bank_size: 14 + 2 * at })
  }

  with_product(blank, () => {
    build_and_compare(edit product, :built)
    write_file("ui/strtab.json", Sample { ..blank, editions }.settings())
    expect run_command("ui").exit_code == 0
    for before, texts in shown_for_each() {
      for at, choice in choices {
        for position, text in on_device(before + 1, four_languages(), "strings-e{at}.bin") {
          expect text == if choice.has(position) { texts[position] } else { "(nothing)" }
        }
      }
    }
  })
}
