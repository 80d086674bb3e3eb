#!/usr/bin/env python3
"""Leaves a header waiting in a pipe that's too small for it, while other runs use the folder."""
import json
import os
import subprocess

MESSAGES = 65535
program = os.environ["PROGRAM"]


def write_json(name, value):
    with open(f"ui/{name}", "w") as file:
        json.dump(value, file)


def write_messages(count):
    write_json("languages/en.json", {f"menu.item_{at}": f"Text {at}" for at in range(count)})


def header(count):
    return "".join(f"#define MSG_MENU_ITEM_{at} {at + 1}\n" for at in range(count))


def run(*options):
    done = subprocess.run([program, *options, "ui"], capture_output=True, text=True, timeout=30)
    assert (done.returncode, done.stderr) == (0, ""), done.stderr
    return done.stdout


os.makedirs("ui/languages")
write_json("strtab.json", {"bank_size": 4096, "languages": [{"tag": "en"}]})
write_json("numbers.json", {})

# The first two headers have new numbers to record, and the last doesn't.
for count, options in [(35000, []), (MESSAGES, []), (MESSAGES, ["--takeover"])]:
    write_messages(count)
    waiting = subprocess.Popen([program, "--defines", "ui"], stdout=subprocess.PIPE, text=True)
    try:
        first = waiting.stdout.readline()
        with open("ui/numbers.json") as file:
            assert len(json.load(file)) == count

        assert run("--defines") == header(count)
        assert f"Checked {count:,} messages" in run(*options)
        assert waiting.poll() is None
        assert first + waiting.stdout.read() == header(count)
        assert waiting.wait() == 0
    finally:
        waiting.kill()
