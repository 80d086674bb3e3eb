# Notes

## Open questions about the spec
None.

## Rules that must always hold
A run is a build, a takeover or a run of `--defines`. A table is strings.bin, or any edition's.

1. The device shows the same bytes for a message number, whichever writer made its table.
2. A number that has shipped is never given to a different message, even after its own is removed.
   No run succeeds unless every number in shipped.json still belongs to the same key.
3. No run removes or changes a line of any ledger, apart from the last instant that README.md gives.
4. No string crosses from one bank into the next, and no bank is larger than the device's.
5. No table has more banks than its limit. Messages that the old writer fitted within that limit
   still fit, in no more banks than it used.
6. A translation is always shown if there is one, even an empty one. Only a missing one falls back.
   Every edition shows exactly what a build without editions would, for each number and language.
7. No table is replaced until every new table has passed the comparison. So a build that fails or is
   cut off leaves each table whole, as either the last good one or a new one that has passed.
8. After a takeover that succeeds, the device shows exactly what it showed before, for every number
   in every language of every edition.
9. A refused run changes no file.
10. Each line of `--defines` has a name of its own, and the number that a build of the same folder
    gives that message.
11. `--defines` never writes or replaces a table.
12. A run changes files only in the folder where it began, and uses no file from another.
13. A header that's waiting to be read never holds up another run.

## Other rules
### Settings and texts
- A repeated key, a `null`, an unknown setting and half a surrogate pair are refused in any of the
  JSON files.
- A missing numbers.json is refused, and a missing language file fails with exit 2. Neither is taken
  for an empty one.
- A tag is 1 to 15 ASCII letters, digits, hyphens or underscores, and its case matters. So one such
  as sr@latin is refused, though the old writer takes it.
- A text has to be UTF-8, though the old writer takes any bytes, and it's stored unchanged. It can't
  have a zero byte, and has to be at least one byte shorter than a bank.
- A key that the first language doesn't have is refused in the others, so a message has to be
  removed from every file.
- A file in languages/ that the settings don't list is ignored.

### Numbers
- A message is its key. Rewording it keeps its number, and so does bringing back a key that was
  removed. A new meaning needs a new key.
- A number counts as shipped as soon as it's given out, even if its message is only tried out.
- New messages are numbered from above the highest number in the ledger, in the order of the first
  language's file. The first is 1, so a message only has 0 if the ledger lists it.
- A gap in the numbers is never filled. So once the ledger has 65,535, no message can be added.
- numbers.json has changed if its bytes have, even if only in their layout.
- shipped.json is compared with numbers.json as it's read, so a lost line is refused even if its key
  would get the same number again.

### Tables
- The same input always gives the same table.
- A last table that's longer or shorter than its header says isn't a table, so the run is refused.
- If only sharing makes the messages fit, the old writer writes them in several parts, and the new
  table is compared with each.
- A build that isn't refused, but fails, may have recorded new numbers, and may leave unchecked
  files behind for the next build to replace.
- If the report can't be printed, as after `| head`, the build fails and keeps the last good table.
- If an edition fails the comparison, the report stops there. Every edition's unchecked file is
  left.
- A table is a new file after each build, and doesn't keep the last one's permissions.
- An edition's file has its name in the case that strtab.json gives it.
- A takeover doesn't compare the texts of a strings.bin that's left over from before the editions.

### The header
- A removed message's name is free, so a new key that gives the same name takes it, with a new
  number.
- If the header can't be printed, the run fails, and any new numbers stay recorded.

### Links
- The files that a build writes can't be symbolic links, so link to strings.bin and not from it. A
  table that's a link is refused by every run. numbers.json can be a link until a message is new.
- A file that's only read can be a link to a file inside the folder, or for a language's file,
  inside languages/. Any other link fails with exit 2. So does a file's link that leaves and comes
  back, such as `../languages/en.json`, though one that gives an absolute path is followed.
- A shipped.json that's a link to a missing file fails with exit 2. One that's a link to
  numbers.json protects nothing.
- A run begins when it opens the folder, which is before it waits for its turn.

### Which refusal is named
- A line that numbers.json has lost from shipped.json comes before any refusal about a last table.
- A leftover strings.bin is checked after the editions' tables.
- Each edition in turn is checked for a text that's too long and then for too many banks. So an
  earlier edition's banks are named before a later one's text.
- A takeover checks every table's bank size and languages before it reads any language's file. It
  names a difference in any table before a number that the ledger lacks, but is still refused for
  that.
- `--defines` only names two messages with the same name if it has found nothing else to refuse in
  the files.
- A numbers.json that has changed during the run is the last refusal that's looked for.
