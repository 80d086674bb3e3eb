# Notes

## Open questions about the spec
None.

## Rules that must always hold
1. The device shows the same bytes for a message number, whichever writer made its table.
2. A number that has shipped is never given to a different message, even after its own is removed.
3. No string crosses from one bank into the next, and no bank is larger than the device's.
4. A translation is always shown if there is one, even an empty one. Only a missing one falls back.
5. Messages that fitted with the old writer still fit, in no more banks than it used. That goes for
   each edition, within its `max_banks`.
6. A build that fails or is cut off leaves the last good table in place. With editions, some may be
   old and some new, but each is whole and has passed.
7. No build succeeds unless every number in shipped.json still belongs to the same key.
8. After a takeover that succeeds, the device shows exactly what it showed before, for every number
   in every language of every edition.
9. A refused build changes no file.
10. In every edition, a number shows in a language exactly what it would show in a build without
    editions.
11. No edition's table has more banks than its limit.
12. No edition's table is replaced unless every edition has passed.
13. Each line of `--defines` has the number that a build of the same folder gives that message.
14. No two lines of `--defines` have the same name.
15. `--defines` never writes or replaces a table.
16. A run changes files only in the folder where it began, and uses no file from another.
17. No run removes or changes a line of any ledger, apart from the last instant that README.md gives.
18. A header that's waiting to be read never holds up another run.

## Other rules
### Settled by the owner
- A wrong edit of numbers.json is caught by shipped.json, and a slip in a takeover by `--takeover`.
  Both are optional, and README.md gives their limits.
- Texts that aren't UTF-8 and tags such as sr@latin are refused, though the old writer takes them.
- A gap in the numbers is never filled. So once the ledger has 65,535, no message can be added.
- A message is its key. Rewording it keeps its number, and so does bringing back a key that was
  removed. A new meaning needs a new key.
- A number counts as shipped as soon as it's given out. So `--defines` records a new message's
  number, even if the message is only tried out.
- The old writer follows the fallbacks with its own code and stores a copy, so the comparison checks
  the command's choice too.
- The new table is output under another name, and only takes the last good table's place after the
  comparison.
- If only sharing makes the messages fit, the old writer writes them in several parts, and the new
  table is compared with each.
- "Every message number" includes those that no message has. A new table that returns anything for
  one fails the comparison.

### The rest
- New messages are numbered from above the highest number in the ledger, in the order of the first
  language's file. The first is 1, so a message only has 0 if the ledger lists it.
- numbers.json is only written if a message is new.
- A missing numbers.json or language file is refused, and never taken for an empty one.
- numbers.json has changed if its bytes have, even if only in their layout. That's the last refusal
  that a run looks for.
- shipped.json is compared with numbers.json as it's read, so a lost line is refused even if its key
  would get the same number again. That comes before any refusal about strings.bin.
- A shipped.json that's a link to a missing file is there but can't be read. One that's a link to
  numbers.json protects nothing.
- A key that the first language doesn't have is refused in the others, so a message has to be
  removed from every file. A repeated key, a `null` and an unknown setting are refused too.
- Half a surrogate pair is refused in any of the JSON files.
- A text is stored as its UTF-8 bytes, unchanged. It can't have a zero byte, and has to be at least
  one byte shorter than a bank.
- A tag is 1 to 15 ASCII letters, digits, hyphens or underscores, and its case matters.
- If strings.bin isn't a table, or has a number that the ledger lacks, the build is refused. A file
  that's longer or shorter than its header says isn't a table.
- A takeover names a wrong bank size or wrong languages before it reads any language's file. It
  names any difference before a number that the ledger lacks, but is still refused for that.
- The files that a build writes can't be symbolic links, so link to strings.bin and not from it. The
  files that it only reads can be, if they stay inside the folder, or for a language's file, inside
  languages/. So numbers.json can be a link until a message is new.
- A build that isn't refused, but fails, may have recorded new numbers, and may leave
  strings.bin.unchecked behind for the next build to replace. If it fails or is cut off during the
  final rename, the last good table may be the new one, which has passed the comparison.
- If the report can't be printed, as after `| head`, the build fails and keeps the last good table.
- strings.bin is a new file after each build, and doesn't keep the last one's permissions.
- A file in languages/ that the settings don't list is ignored.
- A second build of the same folder waits for the first.
- A run begins when it opens the folder, before it waits for its turn. If the folder is then moved or
  its link is changed, the run finishes there. But if it still has a file to read through a link, it
  stops with exit 2, and changes nothing.
- The same input always gives the same table.

### Editions
- What's said above of strings.bin and strings.bin.unchecked goes for each edition's files too.
- An empty `editions` is refused, and so is a `null` for it or for any of an edition's settings.
- An edition's banks may be larger than the product's, but every text still has to fit the product's.
- A file's name has the edition's name in the case that strtab.json gives it.
- Each edition in turn is checked for a text that's too long and then for too many banks. So an
  earlier edition's banks are named before a later one's text.
- A leftover strings.bin is checked after the editions' tables. A takeover checks it as any build
  does, and doesn't compare its texts.
- A takeover checks every edition's bank size and languages before it reads any language's file, and
  names a difference in any edition before a number that the ledger lacks.
- If an edition fails the comparison, the report stops there. Every edition's unchecked file is left.

### `--defines`
- Rules 2, 7 and 9 go for it too. So it's refused as a build is for a wrong numbers.json or
  shipped.json, and for a last table that's a link, isn't a table or has a number that the ledger
  lacks. It takes turns with builds of the same folder, and its turn ends before it prints.
- A text that's too long for the product's own `bank_size` makes a bad language file, and is refused.
  Too many banks aren't, with or without editions.
- Two messages with the same name are only named if nothing else is refused.
- A removed message's name is free, so a new key that gives the same name takes it, with a new number.
- If the list can't be printed, it fails, and any new numbers stay recorded.
