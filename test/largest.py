#!/usr/bin/env python3
"""Builds a table with every message number and nearly all of its 256 banks of 64 KiB, and then
reads it back with a reader that shares no code with the program or with the old lookup. Then
it takes that table over, and does it all again with 16 editions. It also prints every number.

LANGUAGES sets how many languages there are. slow/ runs this with the most that a table can have.
"""
import json
import os
import random
import shutil
import struct
import subprocess

MESSAGES = 65535
BANK_SIZE = 65536
LANGUAGES = int(os.environ.get("LANGUAGES", 12))
tags = [f"l{at}" for at in range(LANGUAGES)]


def translations(language):
    """The first language fills the banks. The others have endings of its texts, and gaps."""
    rng = random.Random(language)
    if language == 0:
        return {f"m{at}": rng.randbytes(rng.randrange(10, 244)).hex() for at in range(MESSAGES)}
    return {
        key: text[-rng.randrange(1, 20):] for key, text in originals.items() if rng.random() < 0.9
    }


def write_json(name, value):
    with open(f"ui/{name}", "w") as file:
        json.dump(value, file)


originals = translations(0)
os.makedirs("ui/languages")
listed = [{"tag": tags[0]}] + [{"tag": tag, "fallback": last} for last, tag in zip(tags, tags[1:])]
write_json("strtab.json", {"bank_size": BANK_SIZE, "languages": listed})
write_json("numbers.json", {})
for language, tag in enumerate(tags):
    write_json(f"languages/{tag}.json", translations(language))

# --defines gives out the numbers that the build below does from the same empty ledger.
header = subprocess.check_output([os.environ["PROGRAM"], "--defines", "ui"], text=True)
assert header == "".join(f"#define MSG_M{at} {at + 1}\n" for at in range(MESSAGES))
assert sorted(os.listdir("ui")) == ["languages", "numbers.json", "strtab.json"]
with open("ui/numbers.json") as file:
    assert json.load(file) == {f"m{at}": at + 1 for at in range(MESSAGES)}
write_json("numbers.json", {})

report = subprocess.run([os.environ["PROGRAM"], "ui"], check=True, stdout=subprocess.PIPE).stdout
assert f"Checked {MESSAGES:,} messages in {LANGUAGES} languages".encode() in report

with open("ui/strings.bin", "rb") as file:
    table = file.read()
magic, bank_size, bank_count, messages, languages = struct.unpack_from("<4sIHHB", table)
assert (magic, bank_size, messages, languages) == (b"STRT", BANK_SIZE, MESSAGES, LANGUAGES)
numbers_at = 13 + 16 * LANGUAGES
places_at = numbers_at + 2 * MESSAGES
banks_at = places_at + 3 * MESSAGES * LANGUAGES
assert len(table) == banks_at + bank_count * BANK_SIZE
assert struct.unpack_from(f"<{MESSAGES}H", table, numbers_at) == tuple(range(1, MESSAGES + 1))

# Only the first language's texts take space, and here they pack into the fewest banks possible.
assert bank_count == -(-sum(len(text) + 1 for text in originals.values()) // BANK_SIZE) >= 250

banks = [table[banks_at + at * BANK_SIZE:][:BANK_SIZE] for at in range(bank_count)]
shown = {}
for language in range(LANGUAGES):
    shown.update(translations(language))  # Each language falls back to the one before it.
    for message, text in enumerate(shown.values()):
        place = places_at + 3 * (message * LANGUAGES + language)
        bank, offset = struct.unpack_from("<BH", table, place)
        assert banks[bank].startswith(text.encode() + b"\0", offset), (message + 1, language)


def take_over():
    run = subprocess.run([os.environ["PROGRAM"], "--takeover", "ui"], capture_output=True)
    with open("ui/strings.bin", "rb") as file:
        assert file.read() == table
    return run.returncode, run.stdout, run.stderr.decode()


# The table can be taken over.
shutil.copy("ui/numbers.json", "ui/shipped.json")
assert take_over() == (0, report, "")


def texts_in(data, language):
    """Every message's text, in the language that a table has at this position."""
    _, size, _, _, count = struct.unpack_from("<4sIHHB", data)
    places = 13 + 16 * count + 2 * MESSAGES
    for message in range(MESSAGES):
        bank, offset = struct.unpack_from("<BH", data, places + 3 * (message * count + language))
        start = places + 3 * MESSAGES * count + bank * size
        yield data[start + offset:data.index(0, start + offset, start + size)]


# The most editions each show what that table does. One has every language, backward, and no bank to
# spare. The others have banks of another size, and leave out the languages that they fall back to.
editions = [{"name": "all", "languages": tags[::-1], "max_banks": bank_count}] + [
    {"name": f"e{at}", "languages": [tags[-1 - at % 8]], "bank_size": 4096 + at} for at in range(15)
]
write_json("strtab.json", {"bank_size": BANK_SIZE, "languages": listed, "editions": editions})
report = subprocess.run([os.environ["PROGRAM"], "ui"], check=True, stdout=subprocess.PIPE).stdout
assert report.startswith(f"Edition all (banks: {bank_count} of {bank_count})".encode())
for edition in editions:
    with open(f"ui/strings-{edition['name']}.bin", "rb") as file:
        data = file.read()
    for language, tag in enumerate(edition["languages"]):
        assert list(texts_in(data, language)) == list(texts_in(table, tags.index(tag))), tag
assert take_over() == (0, report, "")
assert subprocess.check_output([os.environ["PROGRAM"], "--defines", "ui"], text=True) == header

# A slip in the whole table's very last entry, or in the ledger's last line, is found.
write_json("strtab.json", {"bank_size": BANK_SIZE, "languages": listed})
last_key = f"m{MESSAGES - 1}"
write_json(f"languages/{tags[-1]}.json", translations(LANGUAGES - 1) | {last_key: "slip"})
difference = f'message {MESSAGES} in {tags[-1]} is "{shown[last_key]}" in strings.bin'
assert take_over() == (1, b"", f'strtab: {difference}, but would be "slip"\n')

write_json("numbers.json", {f"m{at}": at + 1 for at in range(MESSAGES - 1)})
lost = f'shipped.json has "{last_key}" as number {MESSAGES}'
assert take_over() == (1, b"", f"strtab: {lost}, but numbers.json doesn't\n")
