# strtab

A small device looks up its screen messages by number, in a table that holds every language. strtab
builds that table from the translators' files, in place of the old C writer in legacy/. It fills
each missing translation from a fallback language, and saves space by letting a string share the
ending of a longer one. It then looks up every message with the device's own C code, in both the new
table and the old writer's, and only keeps the new table if the two agree.

This page uses two terms throughout:

- A **bank** is one of the equal blocks that hold the table's strings. The device sees one bank at a
  time, so each string has to be whole inside one.
- The **ledger** is the file numbers.json, which records every number that has ever been given to a
  message. Firmware relies on those numbers, so a number is never given to a different message.

## Building a table
You need Stet and a C compiler. From the top of this project, build the program and run it on the
product in example/:

    stet build
    tmp/main example

The rest of this page calls the program `strtab`. If you move it, keep the folder main.foreign
beside it.

The settings are in example/strtab.json. They give the size of a bank in bytes, and list the
languages by their tags. A language falls back to the first one, unless it names another that's
listed before it.

    {
      "bank_size": 64,
      "languages": [{"tag": "en"}, {"tag": "de"}, {"tag": "de-AT", "fallback": "de"}]
    }

Each language has a file that gives each message's key and text. The first language says which
messages there are. This is example/languages/en.json:

    {
      "door_open": "Door open",
      "open": "open",
      "tank_empty": "Water tank empty",
      "empty": "empty",
      "add_cream": "Add cream",
      "ok": "OK"
    }

The other languages can leave a key out, and then show their fallback's text.
example/languages/de.json has no "ok", so German shows "OK":

    {
      "door_open": "Tür offen",
      "open": "offen",
      "tank_empty": "Wassertank leer",
      "empty": "leer",
      "add_cream": "Sahne zugeben"
    }

example/languages/de-AT.json has just the one text that differs from German:

    {
      "add_cream": "Obers zugeben"
    }

The ledger is example/numbers.json. "descale" is no longer a message, but it keeps its number.

    {
      "door_open": 1,
      "open": 2,
      "descale": 3,
      "tank_empty": 4,
      "empty": 5,
      "add_cream": 6,
      "ok": 7
    }

The command writes the table to example/strings.bin, and prints this report:

    Language  Translated  From fallback
    en                 6              0
    de                 5              1
    de-AT              1              5

    Bank  Used  Free
    0       64     0
    1       31    33

    Space                     Bytes
    Strings, without sharing    161
    Shared as equal strings     -44
    Shared as endings           -22
    Free in banks                33
    Header and index            127
    Table                       255

    Checked 6 messages in 3 languages: both writers' tables return the same bytes.
    The old writer's table takes 319 bytes, with 3 banks.

The report says how much of each language is translated, how full each bank is, and where the
table's bytes go. Here "open" is stored as the ending of "Door open", which is part of the 22 bytes
that shared endings save. The last two lines give the result of **the comparison**, in which the old
C lookup reads every message from both writers' tables.

To add a message, put it in the first language's file and build again. The command gives it a number
and adds that to the ledger. **Commit the ledger, and never remove a line from it.** For a new
product, start it as `{}`.

## The product's folder
| File | What it holds |
|-|-|
| strtab.json | This has the `bank_size` and the `languages`, and may also list `editions`. |
| languages/TAG.json | This has one language's texts. |
| numbers.json | This is the ledger. The command only writes it to add a new message. |
| shipped.json | This is an optional copy of the ledger, which you make at each release. The command never writes it. |
| strings.bin | This is the table. legacy/strtab.h describes its format. |
| strings.bin.unchecked | A new table is written here first, and only becomes strings.bin once it has passed the comparison. |
| strings-NAME.bin | With editions, each one's table is written here, in place of strings.bin. |

The format allows 255 languages, 65,535 messages with numbers from 0 to 65,535, and 256 banks of up
to 65,536 bytes.

The command exits with 1 if it refuses the input, with 2 for a wrong argument or a file that can't
be read or written, and with 3 if the two writers' tables differ.

## Regional editions
An edition is a smaller table for one region, with just some of the languages. A product can list 1
to 16 of them in strtab.json. If it has the languages en, de, de-AT and fr, it might list these:

    "editions": [
      {"name": "alps", "languages": ["de-AT"], "bank_size": 4096, "max_banks": 8},
      {"name": "west", "languages": ["fr", "en"]}
    ]

| Setting | What it is |
|-|-|
| `name` | It has the form of a tag. No two may be equal, even ignoring case. |
| `languages` | These are one or more of the product's tags, without repeats, in the table's order. |
| `bank_size` | This is optional, and defaults to the product's. |
| `max_banks` | This is the most banks that the table may have. It's optional, can be 1 to 256, and defaults to 256. |

Each table has every message, numbered by the one ledger, and only the texts that it shows.
Fallbacks still go through the languages that it leaves out, so alps shows de-AT, else de, else en.
Every language's file is still checked against the product's bank size. A build is refused if an
edition shows a text that's too long for its own banks, or takes more than `max_banks`. The report
has a part for each edition.

What this page says of strings.bin goes for each edition's table, and a takeover (see below) needs
them all. None is replaced until all have passed the comparison. **A failure while they're being
replaced may leave some old and some new,** so build again before you ship. A leftover strings.bin
is left as it is, but still has to be a table whose numbers are in the ledger. The table of an
edition that's no longer listed is ignored.

## The firmware's header
The firmware needs a name for each message's number. `--defines` prints those as a C header, without
building any table. For the example above, `strtab --defines example` prints this:

    #define MSG_DOOR_OPEN 1
    #define MSG_OPEN 2
    #define MSG_TANK_EMPTY 4
    #define MSG_EMPTY 5
    #define MSG_ADD_CREAM 6
    #define MSG_OK 7

There's a line for each message, in rising order of number, and none for a removed message. The name
is `MSG_` and the key, with ASCII letters in upper case, and an underscore for each code point that
isn't an ASCII letter or digit. If two messages would have the same name, it's refused, though a
build accepts them. Of several such pairs, the error gives the one whose higher number is lowest.

**It adds a new message's number to numbers.json, so commit that as you would after a build.** A
later build then gives the message the number that was printed.

It checks the folder's files as a build does, but the texts needn't fit an edition's banks or any
limit on their count. It can't be given with `--takeover`.

## Protecting shipped numbers
At each release, copy the ledger and commit the copy. For a product in the folder ui, that's:

    cp ui/numbers.json ui/shipped.json

A build is then refused unless every key in shipped.json has the same number in numbers.json, even
if its message has been removed. That catches a bad edit or merge. The error gives the lowest number
that's wrong, with its key, so put that line back in numbers.json. **Numbers given out since
shipped.json was copied aren't protected by it.**

## Taking over from the old writer
A takeover is a build that also checks that the device will show just what it did with the old
writer's last table. List in numbers.json every number that has ever shipped, put the last table at
strings.bin, and make the first build a takeover:

    strtab --takeover ui

It's refused unless the new table has the same bank size as strings.bin and the same tags in the
same order, and the old lookup returns the same from both for every number in every language. The
error gives the first difference, with both sides of it. So add or reword messages afterward, in an
ordinary build, which doesn't compare its texts with strings.bin.

**A takeover can't tell apart two keys with the same texts,** so check their numbers yourself. Nor
can it know of a number that only shipped in an earlier table. Once it has passed, make
shipped.json.

## If the folder changes during a run
Runs of one folder take turns, but a `git pull` or an editor doesn't wait for them.

- **The ledger.** A run with no new message doesn't write numbers.json, and goes on with the numbers
  that it read. One with a new message is refused if numbers.json has changed or gone since it was
  read, so run it again. **A change at the very last instant can still be lost.** That's between the
  run's last read of the file and the rename that replaces it, when it has already written and
  synced the new one. A program that keeps the old file open, and writes to it later, loses that
  too.
- **The folder.** If it's moved, or a link to it is pointed elsewhere, the run finishes in the
  folder where it began, however late the switch comes. If it still has a file to read through a
  link, it stops with exit 2 instead, and changes nothing.
- **Output.** `--defines` ends its turn before it prints, so a header can be read as slowly as you
  like. A build prints its report during its turn. So a report that's too long for its pipe, as one
  for many editions of many languages can be, holds up other runs until it's read.

## What's proved
Stet's prover has shown that these hold for every input. Here "the table" is strings.bin, or each
edition's table, and a "last table" is one that's already in the folder when a run begins.

- **Reading.** The messages are exactly the first language's keys. Each translation comes from its
  language's file and lands under its own key, and none is dropped. The fallbacks and the editions
  are those in strtab.json. With no editions, one table has every language.
- **The table's bytes.** A table that's saved has just its edition's languages, and just the
  messages' numbers, in rising order. Each message shows the language's own translation if there is
  one, and otherwise what its fallback shows. No string crosses a bank boundary. The banks have the
  size in the settings, and there are at most `max_banks`, or else 256.
- **Editions.** For each number and language, an edition shows the same text as a build without
  editions.
- **Space.** What the old writer can fit within a table's limit still fits, in no more banks. But
  every text also has to fit the product's `bank_size`, even in an edition with larger banks.
- **Numbers.** A build never removes or changes a line of the ledger that it read, and no two keys
  have the same number. The ledger is only replaced to add a number, and only if the run's latest
  read was of that file and found it unchanged. The new table's numbers are in the ledger before the
  table is saved. Every ledger reads back from its saved file with the same numbers. Nothing is
  saved if strings.bin or a listed edition's last table has a number that the ledger lacks, or isn't
  the size that its header says.
- **Shipped numbers.** If shipped.json is there, nothing is saved unless the ledger has every one of
  its numbers under the same key.
- **A takeover.** It only saves a table with the last one's bank size and tags. The old lookup first
  has to return the same from both, in every language, for every number that it finds in either.
- **The comparison.** It only passes once the old lookup has returned the same string from both
  writers' tables for every message in every language, and has found no other number in the new one.
- **Publishing.** No table is replaced until every new table has been saved as its unchecked file,
  has been read back and has passed the comparison. It's then replaced by renaming that file. The
  only other file that the command saves is the ledger.
- **One folder.** A run opens one folder to edit, and changes no file by its path. Following a link
  to the right file, and never into another product, is only tested.
- **The header.** `--defines` prints one line for each message and nothing else, in rising order of
  number, with the name described above. No two lines have the same name. It prints nothing until
  the numbers are in the ledger, and that has passed the checks against shipped.json and the last
  tables. As long as the ledger keeps those lines, a build gives each message the number that was
  printed. `--defines` never writes or replaces a table, and prints nothing while it has the
  folder's lock.
- **Refusals.** A build that's refused has changed no file. Once it has saved anything, it can only
  fail for a file that can't be read or written, or in the comparison.

### Where the proofs stop
- They don't rule out a panic, and they trust Stet's `io` and `json` libraries to read the files.
  The proof that a ledger reads back also relies on Stet's model of a Map, which leaves out its hash
  table.
- Nothing is proved about the C code or its glue. "The table's bytes" is proved against a
  description of the format (src/table_format.stet), and "Space" against one of the old writer's
  packing (src/old_packing.stet). That those match the C code is only tested.
- **That the command accepts good input is only tested.** It's proved just of single steps. Reading
  only refuses well-formed translations for a text that's too long, a key that the first language
  lacks, or too many messages or numbers. Packing keeps to "Space". The header's names are only
  refused if two are the same.
- They're about one run, and the files as it read them. They can't rule out a change to numbers.json
  at the last instant, as described above.
- They trust shipped.json, and numbers.json for any number that isn't in shipped.json. So **a wrong
  edit or merge can still give such a number to a different message.** A move to another key isn't
  noticed. A lost line is only noticed if its number is in a last table, which a number that only
  `--defines` has printed isn't.

## What's checked in every build
Every build checks that the old lookup really returns the same bytes from both tables, for every
message in every language. The old writer follows the fallbacks with its own code, even through
languages that an edition leaves out. Every other number from 0 to 65,535, such as a removed
message's, has to return nothing from the new table. A takeover also checks that the lookup returns
the same from the new table as from strings.bin.

## What's only tested
Tests cover the following, and proofs don't.

- **The C code.** Tests run it and its glue, which has the loop that tries every number. They check
  that the old writer's table has no numbers but those that it's given, and that a right table
  passes the comparison.
- **Histories of builds.** Messages are added, removed, brought back, reworded and reordered, and
  some builds fail or are runs of `--defines`. The histories are drawn at random, and compared with
  a plain model.
- **Releases and takeovers.** Tests check that a right ledger passes the check against shipped.json,
  that a takeover with no difference passes, and which difference an error names. A takeover's slips
  are drawn at random too.
- **Editions.** Tests check which edition and key a refusal names, and that it prints nothing on
  standard output. They also check that a leftover strings.bin and an unlisted edition's table are
  left alone.
- **The options.** Tests check which job the options choose, which pair of keys `--defines` names,
  and that it works while the texts don't fit in a table.
- **New numbers.** Tests check which number a new message gets, and that a gap in the numbers isn't
  filled.
- **Changes during a run.** Tests make a pull, or switch the folder, before each of a run's file
  operations. They also have builds overlap, and cut them off by a kill, a power loss or a disk
  error. They check that other runs end while a header waits in a pipe.
- **Links.** Tests check that links which stay inside the folder can be read through, and that a
  build doesn't replace a link or write through one.
- **Files and output.** Tests check the files' names, what counts as a well-formed file, the report,
  the error messages and the exit codes. That includes refusing half of a surrogate pair.
- **Sharing.** Tests check that every ending that can be shared is. Packing may take more banks than
  the fewest possible.
- **The largest tables.** With 65,535 messages, 12 languages take about 2 seconds, and 255 take
  about 25 seconds and 1.3 GB (slow/most_languages.sh). A takeover takes about half as long again.
  Texts that nearly fill a bank can take longer. Each edition is compared by itself, so 16 editions
  of one of those 12 languages take about 8 seconds, and 16 of all 255 take about 3 minutes and
  2.1 GB.
