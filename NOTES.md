# Notes

## Open questions about the spec
- **What makes a message "a different message"?** Its key. Rewording a message keeps its number, and
  so does bringing back a key that was removed. A key that's reused for a new meaning can't be told
  from a rewording, so a new meaning needs a new key.
- **When has a number shipped?** The command can't know, so a number counts as shipped as soon as
  it's given out.
- **Does the old writer use fallbacks?** The two tables could only agree if it does. It follows the
  fallbacks with its own code and stores a copy, so the comparison checks the command's choice too.
- **What if only sharing makes the messages fit?** The old writer can't write that table, so it
  writes the messages in several parts, and the new table is compared with each.

## Rules that must always hold
1. The device shows the same bytes for a message number, whichever writer made its table.
2. A number that has shipped is never given to a different message, even after its own is removed.
3. No string crosses from one bank into the next, and no bank is larger than the device's.
4. A translation is always shown if there is one, even an empty one. Only a missing one falls back.
5. Messages that fitted with the old writer still fit, in no more banks than it used.
6. A build that fails or is cut off leaves the last good table in place.
