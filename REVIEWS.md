# Reviews

## 2027-01-07, at 2d3da84
No wrong table, wrong header or panic was found. There's one small bug, and six gaps for the owner.

### What was tried, on the built program
- About 22,000 builds and runs of `--defines`, in drawn histories with editions, fallback chains,
  tiny banks and odd keys. A separate model and table reader agreed with every table, ledger, header
  and clash of names. Every ending was shared, and no refused run changed a file.
- Odd JSON in each file: repeated and escaped keys, nulls, byte-order marks, half a surrogate pair,
  zero bytes, conflict markers, and numbers at and past the limits.
- Taking over a table from the C writer, and then that table cut or changed at every byte. Only
  changes to padding passed.
- Links, pipes, nested folders, odd folder names, closed and full output, 12 runs at once, 52 kills
  in mid-build, and a ledger replaced during a build.
- The limits: 65,535 and 65,536 messages, 256 and 257 full banks, banks of 1 byte, and 255 languages.
  The slowest input, at 83 s, was 2,000 messages with the same 64 KB text in 255 languages.

### Bugs
1. **A `null` fallback is accepted (minor).**
   - Input: strtab.json is
     `{"bank_size": 64, "languages": [{"tag": "en"}, {"tag": "de", "fallback": null}]}`, en.json is
     `{"a": "A"}`, and de.json and numbers.json are `{}`. Run `strtab ui`.
   - Right answer: exit 1. NOTES.md says "A repeated key, a `null` and an unknown setting are refused
     too", and a `null` for an edition's setting is.
   - What it did: it exited with 0, and de falls back to en. A test in src/sources.tests expects
     that, so it may be NOTES.md that's wrong.

### For the owner to decide
README.md or NOTES.md names each of these gaps. Each was tried, and could hurt. The worst is first.

1. **A build overwrites a change made to numbers.json while it runs,** even if no message is new.
   With 60,000 messages in 30 languages, numbers.json was replaced 0.3 s into a build, as a pull
   would, by one that also had `"pulled": 60001`. The build exited with 0 and that line was gone. The
   next new key got 60001. With 5,000 messages the window is about 0.03 s. Should the build notice?
2. **A number that `--defines` has printed is in no table, so its loss isn't noticed.** Build with
   just "a", and make shipped.json. Add "stop", and `--defines` prints `MSG_STOP 2`. Revert
   numbers.json, add "go" above "stop", and build. It exits with 0, and that header's `MSG_STOP` now
   shows "go". Should there be a way to check a header against the ledger?
3. **A new key can take a removed message's name.** Replace "door.open" by "door_open", with another
   meaning. `MSG_DOOR_OPEN` goes from 1 to 2, so old firmware code compiles and shows the new
   message. The ticket's cases require this, though it also wants such code not to compile.
4. **A wrong ledger passes unless shipped.json is a real copy.** Swapping two keys' numbers exits
   with 0 if it's missing, or is a link to numbers.json. So does a takeover, if the two have the same
   texts. The owner has accepted these limits, but should such a link be refused?
5. **Renaming an edition stops its last table from protecting the ledger.** With "stop" as 1 in
   strings-alps.bin, rename alps to alpine, empty the ledger and replace "stop" by "go". The build
   exits with 0, and gives "go" number 1. Should unlisted tables be checked too?
6. **An edition can be refused though it would fit.** With `bank_size` 10 and `max_banks` 2, the texts
   aaaa, bbb, cc, dd, ee and f are refused, though they fit as 5 + 3 + 2 and 4 + 3 + 3 bytes. So is a
   10-letter text in an edition with banks of 64, if the product's are 10, and `--defines` refuses
   that too.

## 2027-01-07, at 5c3a76f
A second look at the same code, where the first review didn't look. There's one hang, two small
bugs, and three more gaps for the owner. The findings above still stand.

### What was tried, on the built program
- 4,000 drawn products, with and without editions. Every figure in the report agreed with a separate
  model and the C writer, apart from the count of parts, which wasn't checked. About 3,800 were
  takeovers of C-written tables, with each edition's `max_banks` at just what that writer took, and
  most were run again with slips. Each slip was refused, and the error named the first difference,
  unless the slip made an edition too large.
- Options in any order, files of the wrong shape, errors about 100 KB keys, and a header of about 770
  odd keys through gcc's preprocessor.
- Hard links, links to folders, folders in place of files, limits on file size and open files,
  signals, killing the C code's process, and damaging an unchecked table before its comparison.
- Slow and non-blocking readers, and the program piped into itself.
- 3.8 GB of translations with one edition (16 s, 8.5 GB), and a comparison in 65,535 parts (29 s).
- Not tried: a user without permission to write the folder, and a file system that ignores case.

### Bugs
1. **A header of over about 1 MiB can hang a pipeline that runs the command twice.**
   - Input: `bank_size` is 4096, numbers.json is `{}`, and the only language has 35,000 messages, from
     `"menu.item_0": "Text 0"` on. In bash, run either of these:

         strtab --defines ui | { read first; strtab ui > report; wc -l; }
         diff <(strtab --defines ui) <(strtab --defines ui)

   - Right answer: both end, as they do with 30,000 messages. The size is within README.md's limits,
     and NOTES.md says that runs take turns. The first run has nothing left to do but print.
   - What it did: the second run said "waiting for the lock", and neither ended. The pipelines were
     killed after 90 s and 30 s. No smaller product was seen to hang.
2. **A ledger key with half a surrogate pair is changed without a word (minor).** Python writes such
   a key for a Latin-1 name that it read with `surrogateescape`, as a script for a takeover might.
   - Input: en.json is `{"go": "Go"}`, and numbers.json is `{"go": 1, "t\udcfcr": 2}`. Run `strtab ui`.
   - Right answer: exit 1, as for that key in a language's file, or else the line is kept. README.md
     says "A build never removes or changes a line of the ledger that it read".
   - What it did: it exited with 0, and saved the key with U+FFFD in place of `\udcfc`. It also exits
     with 0 if shipped.json has number 2 under another key, `"t\udce4r"`, against rule 7. A ledger
     with both keys is refused, saying that one "appears twice".
3. **A link to a file in its own folder is refused if its path goes up and back (minor).**
   - Input: in a folder that builds, make ui/languages/de.json a link to `../languages/en.json`. Or
     make ui/shipped.json a link to `../ui/v1.json`, which holds `{}`. Run `strtab ui`.
   - Right answer: exit 0, as with a link to `en.json` or to its absolute path. NOTES.md allows links
     that stay inside the folder, or inside languages/. If it means every step of the path, it should
     say so.
   - What it did: it exited with 2, said that the link "points outside its folder", and advised
     editing package.stet.

### For the owner to decide
README.md or NOTES.md names each of these gaps. The worst is first.

1. **If the folder is switched during a build, one product's ledger replaces another's.** This is
   wider than the first review's gap 1. `current` was a link to a product with 60,000 messages in 20
   languages. 0.1 s into `strtab current`, it was pointed at another, whose ledger and shipped.json
   were `{"m0": 7, "gone": 1}`. The build exited with 0. The second product now had the first's
   ledger, with "m0" as 1 and no "gone", and a table that mixed the two products' languages. Only its
   next build was refused. Swapping the folders with `mv` overwrites the ledger too. Should a build
   keep to the folder that it locked?
2. **A language can be left out of the table without a warning.** Add languages/fr.json but don't
   list it, or lose the line for de in strtab.json after it has shipped. The build exits with 0, and
   the table lacks that language. Should a file that isn't listed be mentioned?
3. **A stale table can sit beside fresh ones.** After `editions` is added and a text is reworded, the
   build exits with 0 without mentioning strings.bin, which keeps the old text for any script that
   still ships it. The ticket asks for it to be left. Should the report mention it?
