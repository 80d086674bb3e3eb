# Notes

## Open questions about the spec
- **Does any product have texts that aren't UTF-8, or a tag such as sr@latin?** The old writer takes
  any bytes. The command refuses them, so it can't take over such a product.
- **Has any product shipped a very high number?** Gaps are never filled, since they may have
  shipped. So once the ledger has 65,535, no message can be added. The ledger could list free ranges
  instead.
- **What makes a message "a different message"?** Its key. Rewording a message keeps its number, and
  so does bringing back a key that was removed. A key that's reused for a new meaning can't be told
  from a rewording, so a new meaning needs a new key.
- **When has a number shipped?** The command can't know, so a number counts as shipped as soon as
  it's given out.
- **Does the old writer use fallbacks?** The two tables could only agree if it does. It follows the
  fallbacks with its own code and stores a copy, so the comparison checks the command's choice too.
- **What if the tables differ, when the new one has already been output?** It's output under another
  name, and only takes the last good table's place after the comparison.
- **What if only sharing makes the messages fit?** The old writer can't write that table, so it
  writes the messages in several parts, and the new table is compared with each.
- **Does "every message number" include those that no message has?** It's taken to. The old writer's
  table returns nothing for them, so a new table that returns anything fails the comparison.

## Rules that must always hold
1. The device shows the same bytes for a message number, whichever writer made its table.
2. A number that has shipped is never given to a different message, even after its own is removed.
3. No string crosses from one bank into the next, and no bank is larger than the device's.
4. A translation is always shown if there is one, even an empty one. Only a missing one falls back.
5. Messages that fitted with the old writer still fit, in no more banks than it used.
6. A build that fails or is cut off leaves the last good table in place.
7. No build succeeds unless every number in shipped.json still belongs to the same key.
8. After a takeover that succeeds, the device shows exactly what it showed before, for every number
   in every language.

## Other rules
- New messages are numbered from above the highest number in the ledger, in the order of the first
  language's file. A gap in the numbers is never filled. The first is 1, so a message only has 0 if
  the ledger lists it.
- A missing numbers.json or language file is refused, and never taken for an empty one.
- shipped.json is compared with numbers.json as it's read, so a lost line is refused even if its key
  would get the same number again. That comes before any refusal about strings.bin.
- A shipped.json that's a link to a missing file is there but can't be read. One that's a link to
  numbers.json protects nothing.
- A key that the first language doesn't have is refused in the others, so a message has to be
  removed from every file. A repeated key, a `null` and an unknown setting are refused too.
- A text is stored as its UTF-8 bytes, unchanged. It can't have a zero byte, and has to be at least
  one byte shorter than a bank.
- A tag is 1 to 15 ASCII letters, digits, hyphens or underscores, and its case matters.
- If strings.bin isn't a table, or has a number that the ledger lacks, the build is refused. A file
  that's longer or shorter than its header says isn't a table.
- A takeover names a wrong bank size or wrong languages before it reads any language's file. It names
  any difference before a number that the ledger lacks, but is still refused for that.
- The files that a build writes can't be symbolic links, so link to strings.bin and not from it. The
  files that it only reads can be, if they stay inside the folder, or for a language's file, inside
  languages/.
- A refused build changes no file. One that fails later may have recorded new numbers, and may leave
  strings.bin.unchecked behind for the next build to replace. If it fails or is cut off during the
  final rename, the last good table may be the new one, which has passed the comparison.
- If the report can't be printed, as after `| head`, the build fails and keeps the last good table.
- strings.bin is a new file after each build, and doesn't keep the last one's permissions.
- A file in languages/ that the settings don't list is ignored.
- A second build of the same folder waits for the first.
- The same input always gives the same table.
