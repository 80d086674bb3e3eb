# Reviews

## 2027-01-07, at 2d3da84
No wrong table, wrong header or panic was found. There's one small bug, and six gaps for the owner.

### What was tried, on the built program
- About 22,000 builds and runs of `--defines`, in drawn histories with editions, fallback chains,
  tiny banks and odd keys. A separate model and table reader agreed with every table, ledger, header
  and clash of names. Every ending was shared, and no refused run changed a file.
- Odd JSON in each file: repeated and escaped keys, nulls, byte-order marks, half a surrogate pair,
  zero bytes, conflict markers, and numbers at and past the limits.
- Taking over a table from the C writer, and then that table cut or changed at every byte. Only
  changes to padding passed.
- Links, pipes, nested folders, odd folder names, closed and full output, 12 runs at once, 52 kills
  in mid-build, and a ledger replaced during a build.
- The limits: 65,535 and 65,536 messages, 256 and 257 full banks, banks of 1 byte, and 255 languages.
  The slowest input, at 83 s, was 2,000 messages with the same 64 KB text in 255 languages.

### Bugs
1. **A `null` fallback is accepted (minor).**
   - Input: strtab.json is
     `{"bank_size": 64, "languages": [{"tag": "en"}, {"tag": "de", "fallback": null}]}`, en.json is
     `{"a": "A"}`, and de.json and numbers.json are `{}`. Run `strtab ui`.
   - Right answer: exit 1. NOTES.md says "A repeated key, a `null` and an unknown setting are refused
     too", and a `null` for an edition's setting is.
   - What it did: it exited with 0, and de falls back to en. A test in src/sources.tests expects
     that, so it may be NOTES.md that's wrong.

### For the owner to decide
README.md or NOTES.md names each of these gaps. Each was tried, and could hurt. The worst is first.

1. **A build overwrites a change made to numbers.json while it runs,** even if no message is new.
   With 60,000 messages in 30 languages, numbers.json was replaced 0.3 s into a build, as a pull
   would, by one that also had `"pulled": 60001`. The build exited with 0 and that line was gone. The
   next new key got 60001. With 5,000 messages the window is about 0.03 s. Should the build notice?
2. **A number that `--defines` has printed is in no table, so its loss isn't noticed.** Build with
   just "a", and make shipped.json. Add "stop", and `--defines` prints `MSG_STOP 2`. Revert
   numbers.json, add "go" above "stop", and build. It exits with 0, and that header's `MSG_STOP` now
   shows "go". Should there be a way to check a header against the ledger?
3. **A new key can take a removed message's name.** Replace "door.open" by "door_open", with another
   meaning. `MSG_DOOR_OPEN` goes from 1 to 2, so old firmware code compiles and shows the new
   message. The ticket's cases require this, though it also wants such code not to compile.
4. **A wrong ledger passes unless shipped.json is a real copy.** Swapping two keys' numbers exits
   with 0 if it's missing, or is a link to numbers.json. So does a takeover, if the two have the same
   texts. The owner has accepted these limits, but should such a link be refused?
5. **Renaming an edition stops its last table from protecting the ledger.** With "stop" as 1 in
   strings-alps.bin, rename alps to alpine, empty the ledger and replace "stop" by "go". The build
   exits with 0, and gives "go" number 1. Should unlisted tables be checked too?
6. **An edition can be refused though it would fit.** With `bank_size` 10 and `max_banks` 2, the texts
   aaaa, bbb, cc, dd, ee and f are refused, though they fit as 5 + 3 + 2 and 4 + 3 + 3 bytes. So is a
   10-letter text in an edition with banks of 64, if the product's are 10, and `--defines` refuses
   that too.
