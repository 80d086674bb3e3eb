# strtab

Builds the table in which a small device looks up its screen messages, in place of the old C writer
in legacy/. It fills missing translations from fallback languages, lets a string share the ending of
a longer one, and packs the strings into banks. It writes the table and prints a space report, and
then looks up every message in both writers' tables with the old C lookup, and every other number in
the new one.

    stet build
    tmp/main example

Building needs a C compiler, and the program needs the folder main.foreign beside it.

## The folder
| File | What it holds |
|-|-|
| strtab.json | The `bank_size` in bytes, and the `languages`. Each has a `tag`, and may name an earlier language as its `fallback`. Otherwise it falls back to the first. It may also list `editions`. |
| languages/TAG.json | Each message's key and text. The first language says which messages there are. In the others, leave a key out to use the fallback. |
| numbers.json | The ledger: every number that has been given out, by key. The command only writes it to add a new message. **Commit it, and never remove a line.** |
| shipped.json | Optional. A copy of numbers.json that you make at each release. The command never writes it. |
| strings.bin | The table that's written. legacy/strtab.h describes the format. |
| strings-NAME.bin | With editions, each one's table, which is written in place of strings.bin. |

For a new product, start numbers.json as `{}`.

The format allows 255 languages, 65,535 messages with numbers from 0 to 65,535, and 256 banks of up
to 65,536 bytes.

It exits with 1 if the input is refused, 2 for a wrong argument or a file that can't be read or
written, and 3 if the two tables differ. The table is written as strings.bin.unchecked, and only
becomes strings.bin once the two agree.

## If the folder changes during a run
Runs of one folder take turns, but a pull or an editor doesn't wait for them.

- **The ledger.** A run with no new message doesn't write numbers.json, and goes on with the numbers
  that it read. One with a new message is refused if numbers.json has changed or gone since it was
  read, so run it again. **A change at the very last instant can still be lost.** That's between the
  run's last read of the file and the rename that replaces it, when it has already written and synced
  the new one. A program that keeps the old file open, and writes to it later, loses that too.
- **The folder.** If it's moved, or a link to it is pointed elsewhere, the run finishes in the folder
  where it began, however late the switch comes. If it still has a file to read through a link, it
  stops with exit 2 instead, and changes nothing.
- **Output.** `--defines` ends its turn before it prints, so a header can be read as slowly as you
  like. A build prints its report during its turn. So a report that's too long for its pipe, as one
  for many editions of many languages can be, holds up other runs until it's read.

## Regional editions
To build a smaller table for each region, list 1 to 16 editions in strtab.json:

    "editions": [
      {"name": "alps", "languages": ["de-AT"], "bank_size": 4096, "max_banks": 8},
      {"name": "west", "languages": ["fr", "en"]}
    ]

| Setting | What it is |
|-|-|
| `name` | It has the form of a tag. No two may be equal, even ignoring case. |
| `languages` | One or more of the product's tags, without repeats, in the table's order. |
| `bank_size` | Optional. It defaults to the product's. |
| `max_banks` | Optional. It's 1 to 256, and defaults to 256. |

Each table has every message, numbered by the one ledger, and only the texts that it shows. Fallbacks
still go through the languages that it leaves out, so alps shows de-AT, else de, else en. Every
language's file is still checked against the product's bank size. A build is refused if an edition
shows a text that's too long for its own banks, or takes more than `max_banks`. The report has a part
for each edition.

What this page says of strings.bin goes for each edition's table, and `--takeover` needs them all.
None is replaced until all have passed the comparison. **A failure while they're being replaced may
leave some old and some new,** so build again before you ship. A leftover strings.bin is left as it
is, but still has to be a table whose numbers are in the ledger. The table of an edition that's no
longer listed is ignored.

## The firmware's header
To get the message numbers without building any table:

    strtab --defines ui > messages.h

It prints a line such as `#define MSG_DOOR_OPEN 1` for each message, in rising order of number. A
removed message has none. The name is `MSG_` and the key, with ASCII letters in upper case, and an
underscore for each code point that isn't an ASCII letter or digit. If two messages would have the
same name, it's refused, though a build accepts them. Of several such pairs, the error gives the one
whose higher number is lowest.

**It adds a new message's number to numbers.json, so commit that as you would after a build.** A
later build then gives the message the number that was printed.

It checks the folder's files as a build does, but the texts needn't fit an edition's banks or any
limit on their count. It can't be given with `--takeover`.

## Protecting shipped numbers
At each release, copy the ledger and commit the copy:

    cp ui/numbers.json ui/shipped.json

A build is then refused unless every key in shipped.json has the same number in numbers.json, even
if its message has been removed. That catches a bad edit or merge. The error gives the lowest number
that's wrong, with its key, so put that line back in numbers.json. **Numbers given out since
shipped.json was copied aren't protected by it.**

## Taking over from the old writer
List in numbers.json every number that has ever shipped, put the last table at strings.bin, and make
the first build a takeover:

    strtab --takeover ui

It's refused unless the new table has the same bank size as strings.bin and the same tags in the
same order, and the old lookup returns the same from both for every number in every language. The
error gives the first difference, with both sides of it. So add or reword messages afterward, in an
ordinary build, which doesn't compare its texts with strings.bin.

**A takeover can't tell apart two keys with the same texts,** so check their numbers yourself. Nor
can it know of a number that only shipped in an earlier table. Once it has passed, make
shipped.json.

## What's proved
Here "the table" is strings.bin, or each edition's table.

- **Reading.** The messages are exactly the first language's keys. Each translation comes from its
  language's file and lands under its own key, and none is dropped. The fallbacks and the editions
  are those in strtab.json. With no editions, one table has every language.
- **The table's bytes.** A table that's saved has just its edition's languages, and just the
  messages' numbers, in rising order. Each message shows the language's own translation if there is
  one, and otherwise what its fallback shows. No string crosses a bank boundary. The banks have the
  size in the settings, and there are at most `max_banks`, or else 256.
- **Editions.** For each number and language, an edition shows the same text as a build without
  editions.
- **Space.** What the old writer can fit within a table's limit still fits, in no more banks. But
  every text also has to fit the product's `bank_size`, even in an edition with larger banks.
- **Numbers.** A build never removes or changes a line of the ledger that it read, and no two keys
  have the same number. The ledger is only replaced to add a number, and only if the run's latest
  read was of that file and found it unchanged. The new table's numbers are in the ledger before the
  table is saved. A saved ledger reads back the same.
  Nothing is saved if strings.bin or a listed edition's last table
  has a number that the ledger lacks, or isn't the size that its header says.
- **Shipped numbers.** If shipped.json is there, nothing is saved unless the ledger has every one of
  its numbers under the same key.
- **A takeover.** It only saves a table with the last one's bank size and tags. The old lookup first
  has to return the same from both, in every language, for every number that it finds in either.
- **The comparison.** It only passes once the old lookup has returned the same string from both
  writers' tables for every message in every language, and has found no other number in the new one.
- **Publishing.** No table is replaced until every new table has been saved as its unchecked file,
  has been read back and has passed the comparison. It's then replaced by renaming that file. The
  only other file that the command saves is the ledger.
- **One folder.** A run opens one folder to edit, and changes no file by its path. Following a link
  to the right file, and never into another product, is only tested.
- **The header.** `--defines` prints one line for each message and nothing else, in rising order of
  number, with the name described above. No two lines have the same name. It prints nothing until
  the numbers are in the ledger, and that has passed the checks against shipped.json and the last
  tables. As long as the ledger keeps those lines, a build gives each message the number that was
  printed. `--defines` never writes or replaces a table, and prints nothing while it has the
  folder's lock.
- **Refusals.** A build that's refused has changed no file. Once it has saved anything, it can only
  fail for a file that can't be read or written, or in the comparison.

### Where the proofs stop
- They don't rule out a panic, and they trust Stet's `io` and `json` libraries to read the files.
- Nothing is proved about the C code or its glue. "The table's bytes" is proved against a
  description of the format (src/table_format.stet), and "Space" against one of the old writer's
  packing (src/old_packing.stet). That those match the C code is only tested.
- **That the command accepts good input is only tested.** It's proved just of single steps. Reading
  only refuses well-formed translations for a text that's too long, a key that the first language
  lacks, or too many messages or numbers. Packing keeps to "Space". The header's names are only
  refused if two are the same.
- They're about one run, and the files as it read them. They can't rule out a change to numbers.json
  at the last instant, as described above.
- They trust shipped.json, and numbers.json for any number that isn't in shipped.json. So **a wrong
  edit or merge can still give such a number to a different message.** A move to another key isn't
  noticed. A lost line is only noticed if its number is in a last table, which a number that only
  `--defines` has printed isn't.

## What's checked in every build
That the old lookup really returns the same bytes from both tables, for every message in every
language. The old writer follows the fallbacks with its own code, even through languages that an
edition leaves out. Every other number from 0 to 65,535, such as a removed message's, has to return
nothing from the new table. A takeover also checks that the lookup returns the same from the new table
as from strings.bin.

## What's only tested
- The C code and its glue, which has the loop that tries every number. That the old writer's table
  has no numbers but those that it's given, and that a right table passes the comparison.
- Histories of builds, in which messages are added, removed, brought back, reworded and reordered,
  and some builds fail or are runs of `--defines`. They're drawn at random, and compared with a plain
  model.
- That a right ledger passes the check against shipped.json, that a takeover with no difference
  passes, and which difference an error names. A takeover's slips are drawn at random too.
- Which edition and key a refusal names, and that it prints nothing on standard output. That a
  leftover strings.bin and an unlisted edition's table are left alone.
- Which job the options choose. Which pair of keys `--defines` names, and that it works while the
  texts don't fit in a table.
- Which number a new message gets, and that a gap in the numbers isn't filled.
- A pull, or a switch of the folder, before each of a run's file operations. That links which stay
  inside the folder can be read through, and that other runs end while a header waits in a pipe.
- Builds that overlap, or are cut off by a kill, a power loss or a disk error.
- That a build doesn't replace a link, or write through one.
- The files' names, what counts as a well-formed file, the report, the messages and the exit codes.
- That every ending that can be shared is. Packing may take more banks than the fewest possible.
- The largest tables. With 65,535 messages, 12 languages take about 2 seconds, and 255 take about
  25 seconds and 1.3 GB (slow/most_languages.sh). A takeover takes about half as long again. Texts
  that nearly fill a bank can take longer. Each edition is compared by itself, so 16 editions of one
  of those 12 languages take about 8 seconds, and 16 of all 255 take about 3 minutes and 2.1 GB.
