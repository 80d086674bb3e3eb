// What the tests of whole runs share. They run the real main and the real C code on a simulated
// machine, which `main.with_product` sets up.

import io
import json { Json }
import server/scenarios {
  CommandResult, read_file, read_file_bytes, run_command, set_disk_fault, start_command, write_file,
}
import sim
import ./catalog { Language }
import ./samples { english_and_german, message, shown, write_old }

pub const takeover_command = "--takeover ui"
pub const defines_command = "--defines ui"

pub data SampleEdition {
  name: Text,
  languages: List<Text>,
  bank_size: Int? = none,
  max_banks: Int? = none,
}

// A product's settings and the contents of its files. It lists each language that it has a file
// for, in the order and with the fallbacks of `samples.four_languages`.
pub data Sample {
  bank_size: Int = 16,
  editions: List<SampleEdition>? = none,
  en: Text,
  de: Text? = none,
  fr: Text? = none,
  de_at: Text? = none,
  numbers: Text = "\{}",
  shipped: Text? = none,
  last_table: List<u8>? = none,
}

data SampleLanguage { tag: Text, fallback: Text? }

data SampleSettings {
  bank_size: Int,
  languages: List<SampleLanguage>,
  editions: List<SampleEdition>?,
}

SampleSettings is Json

// Each language's tag and file.
fn Sample.translations(self) -> List<(Text, Text)> {
  var files: List<(Text, Text)> = [("en", copy @en)]
  if @de is some(contents) { files.push(("de", contents)) }
  if @fr is some(contents) { files.push(("fr", contents)) }
  if @de_at is some(contents) { files.push(("de-AT", contents)) }
  files
}

// The contents of strtab.json.
pub fn Sample.settings(self) -> Text {
  languages = @translations()
    .map(((tag, _)) => SampleLanguage { tag, fallback: if tag == "de-AT" { "de" } else { none } })

  json.encode(SampleSettings { bank_size: @bank_size, languages, editions: @editions })
}

pub fn Sample.write(self, folder: Str = "ui") {
  write_file("{folder}/strtab.json", @settings())
  for (tag, contents) in @translations() { write_file("{folder}/languages/{tag}.json", contents) }
  write_file("{folder}/numbers.json", @numbers)
  if @shipped is some(contents) { write_file("{folder}/shipped.json", contents) }
  if @last_table is some(bytes) { write_file("{folder}/strings.bin", bytes) }
}

// A product that's ready for its first build.
pub const kettle = Sample { en: `{"lid": "Lid open", "open": "open"}`, de: `{"open": "offen"}` }

// A product that shipped with the old writer's table, and whose files have no slip in them.
pub fn old_product() -> Sample {
  messages = [message(1, ["Go", "Los"]), message(2, ["Stop", none])]
  Sample {
    bank_size: 17,
    en: `{"go": "Go", "stop": "Stop"}`,
    de: `{"go": "Los"}`,
    numbers: `{"go": 1, "stop": 2}`,
    last_table: write_old(17, english_and_german(), messages).bytes,
  }
}

// Builds the kettle, and then replaces its "lid" with a new message.
pub fn build_and_add_a_message() {
  expect run_command("ui").exit_code == 0
  write_file("ui/languages/en.json", `{"stop": "Stop", "open": "open"}`)
}

// What a device with this table shows for a number, in each of the languages.
pub fn on_device(
  number: Int,
  languages: [Language] = english_and_german(),
  file: Str = "strings.bin",
) -> List<Text> {
  shown(read_file_bytes("ui/{file}") else panic("there's no table"), languages, number)
}

// The name and contents of each file in the folder.
pub fn saved_state(folder: Str = "ui") -> List<(Text, List<u8>?)> {
  io.list_names("./{folder}").map(name => ("{name}", read_file_bytes("{folder}/{name}")))
}

pub fn saved_ledger() -> Map<Text, Int> {
  json.decode_strict<Map<Text, Int>>(read_file("ui/numbers.json") else panic("there's no ledger"))
}

pub fn expect_refusal(reason: Str, command: Str = "ui") {
  before = saved_state()
  expect run_command(command) == CommandResult { exit_code: 1, stderr: "strtab: {reason}\n" }
  expect saved_state() == before
}

pub fn expect_defines(lines: [Text]) {
  stdout = lines.map(line => "#define {line}\n").join("")
  expect run_command(defines_command) == CommandResult { exit_code: 0, stdout }
}

// Runs a command, and makes a change after it has read the ledger but before it has read de.json.
pub fn run_during(command: Str, change: fn()) -> CommandResult {
  set_disk_fault(:stalled("ui/languages/de.json"))
  process = start_command(command)
  expect process.wait_for_exit(1s) is none
  change()
  set_disk_fault(:ok)
  exit_code = process.wait_for_exit(1m) else panic("the command didn't end")
  CommandResult { exit_code, stdout: process.stdout(), stderr: process.stderr() }
}

// Runs a command from a fresh start for each of its file operations in turn, and makes a change
// just before that one.
pub fn change_at_each_operation(
  command: Str,
  prepare: fn(),
  change: concurrent fn(),
  check: fn(CommandResult),
) {
  var operation = 1
  loop {
    prepare()
    (run, changed) =
      sim.pause_at_file_operation(operation, 1m, () => run_command(command), _ => change())
    if changed is none { return }
    check(run)
    operation += 1
  }
}
