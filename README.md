# strtab

Builds the table in which a small device looks up its screen messages, in place of the old C writer
in legacy/. It fills missing translations from fallback languages, lets a string share the ending of
a longer one, and packs the strings into banks. It writes the table and prints a space report, and
then looks up every message in both writers' tables with the old C lookup.

    stet build
    tmp/main example

Building needs a C compiler, and the program needs the folder main.foreign beside it.

## The folder
| File | What it holds |
|-|-|
| strtab.json | The `bank_size` in bytes, and the `languages`. Each has a `tag`, and may name an earlier language as its `fallback`. Otherwise it falls back to the first. |
| languages/TAG.json | Each message's key and text. The first language says which messages there are. In the others, leave a key out to use the fallback. |
| numbers.json | The ledger: every number that has been given out, by key. The command adds to it. **Commit it, and never remove a line.** |
| strings.bin | The table that's written. legacy/strtab.h describes the format. |

For a new product, start numbers.json as `{}`. To take over from the old writer, list in it every
number that has ever shipped, and put the last table at strings.bin, so that the command can tell
you if you've missed one of its numbers.

The format allows 255 languages, numbers from 1 to 65,535, and 256 banks of up to 65,536 bytes.

It exits with 1 if the input is refused, 2 for a wrong argument or a file that can't be read or
written, and 3 if the two tables differ. The table is written as strings.bin.unchecked, and only
becomes strings.bin once the two agree.

## What's proved
- A message that's in the ledger keeps its number, and no other message is given that number. The
  ledger that's handed over to be saved has every number that was read, and that step comes before
  the one that saves a table.
- When a message's gaps are filled, a language that has a translation keeps it, and one that doesn't
  gets what its fallback shows.
- In the packed banks, each string is whole at the place that it's given, with its zero byte, inside
  one bank. No bank is larger than the bank size, and there are at most 256.
- The step that replaces strings.bin only runs after the comparison has passed.

## What's checked on every run
The saved table is read back, and the old lookup has to return the same bytes from it and from the
old writer's, for every message in every language. That covers turning the banks into the table's
bytes, which isn't proved. The old writer follows the fallbacks with its own code. Every other number
from 0 to 65,535, such as a removed message's, has to return nothing from the new table.

## What's only tested
- The C code, the comparison itself, the report, and reading and writing the files. Both writers
  get their texts and numbers from the same reader, so the comparison wouldn't show a fault in it.
- That every ending that can be shared is, and that packing never takes more banks than the old
  writer does. It may take more than the fewest possible.
- Builds that overlap, or are cut off by a kill, a power loss or a disk error.
- The largest tables. With 65,535 messages, 12 languages take about 2 seconds, and 255 take up to
  25 seconds and 1.3 GB (slow/most_languages.sh).
