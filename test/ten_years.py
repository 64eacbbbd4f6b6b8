#!/usr/bin/env python3
"""Runs the built program, $PROGRAM, on ten years of notes at three shifts a day.

The operator who signs in was last on duty in the very first shift, so the briefing covers them all.
One paragraph has been confirmed in every shift, and each reading has had a wording in every shift.
"""
import datetime
import fcntl
import hashlib
import json
import os
import pty
import re
import select
import struct
import subprocess
import termios
import time

SHIFTS = 3 * 3650
READINGS = {"name": "Readings", "limit_hours": 4}
GENERAL = {"name": "General", "limit_hours": 168}
NOW = datetime.datetime.now(datetime.timezone.utc)


def end_of(shift):
    moment = NOW - datetime.timedelta(hours=8 * (SHIFTS - shift + 1))
    return moment.strftime("%Y-%m-%dT%H:%M:00.000Z")


def paragraph(born, serial, section, text, shift):
    stamp = {"shift": shift, "at": end_of(shift), "origin": "written"}
    return {
        "id": {"shift": born, "serial": serial},
        "section": section,
        "text": [{"text": text, "stamp": stamp}],
    }


def remark(shift):
    return paragraph(shift, 9, GENERAL, f"Remark {shift}: the contractors are due at the jetty.", shift)


def write_note(shift):
    """Each shift changes three readings, adds a remark and closes the one from 20 shifts before."""
    detector = paragraph(1, 4, GENERAL, "Gas detector GD-4 is inhibited", shift)
    readings = [paragraph(1, n, READINGS, f"Line {n} at {shift % 70} bar", shift) for n in (1, 2, 3)]
    remarks = [remark(n) for n in range(max(shift - 19, 1), shift + 1)]
    content = json.dumps({
        "shift": shift,
        "operator": "Rip" if shift == 1 else f"Operator {shift % 5}",
        "ended": end_of(shift),
        "is_signed": True,
        "sections": [READINGS, GENERAL],
        "paragraphs": readings + [detector] + remarks,
        "removed": [{"paragraph": remark(shift - 20), "reason": "done"}] if shift > 20 else [],
    })
    checksum = hashlib.sha256(content.encode()).hexdigest()
    with open(f"notes/shift-{shift:06}.json", "w") as file:
        file.write(f'{{"sha256":"{checksum}","content":{content}}}\n')


def digest_of_old_notes():
    digest = hashlib.sha256()
    for shift in range(1, SHIFTS + 1):
        with open(f"notes/shift-{shift:06}.json", "rb") as file:
            digest.update(file.read())
    return digest.digest()


def press(keys, expected, seconds=60):
    """Types the keys and then Ctrl-L, so that the whole screen is sent, and waits for the text."""
    started, output = time.monotonic(), b""
    if keys:
        os.write(keyboard, keys.encode())
        if keys.endswith("\x1b"):
            time.sleep(0.5)  # Otherwise Esc and the next key would be read as Alt and that key.
        os.write(keyboard, b"\x0c")
    while expected.encode() not in re.sub(rb"\x1b\[[0-9;?]*[A-Za-z]", b"", output):
        assert select.select([keyboard], [], [], 60)[0], f"no output while waiting for {expected}"
        assert time.monotonic() - started < 60, f"it didn't show {expected}"
        output += os.read(keyboard, 65536)
    taken = time.monotonic() - started
    print(f"{taken:6.2f} s  {expected}")
    assert taken < seconds, f"it took {taken:.2f} s to show {expected}"


os.mkdir("notes")
for number in range(1, SHIFTS + 1):
    write_note(number)
before = digest_of_old_notes()

keyboard, terminal = pty.openpty()
fcntl.ioctl(terminal, termios.TIOCSWINSZ, struct.pack("4H", 24, 80, 0, 0))
program = subprocess.Popen([os.environ["PROGRAM"], "notes"], stdin=terminal, stdout=terminal)
os.close(terminal)
try:
    press("", "Who is coming on duty?")
    press("Newcomer\r", "You have no earlier shift", seconds=3)
    press("\x1b", "Who is coming on duty?")
    press("Rip\r", f"Shifts 2 to {SHIFTS} made {5 * (SHIFTS - 1) - 19:,} changes", seconds=3)
    press("\x1b[F", f"Remark {SHIFTS}:")
    press("\r", "3 to confirm")
    press("c\tc\tc", "nothing overdue")
    press("w", f"by Operator {SHIFTS % 5} in shift {SHIFTS},", seconds=3)
    press("\x1b[F", "Worded by Rip in shift 1,")
    press("\x1b", "nothing overdue")
    press("b", f"Line 3 at {(SHIFTS - 1) % 70} bar", seconds=3)
    press("u", "nothing overdue")
    press("jjj", f"unchanged {SHIFTS // 3}d")
    press("b", "no previous wording was found", seconds=3)
    press("w", f"Confirmed in {SHIFTS - 1:,} shifts", seconds=3)
    press("\x1b", "nothing overdue")
    press("a" + "A long paragraph, typed a key at a time. " * 50 + "The end.\r\r\x1bs", "Sign shift")
    press("Y", f"Shift {SHIFTS + 1} is signed.")
finally:
    program.kill()
    program.wait()

assert digest_of_old_notes() == before
with open(f"notes/shift-{SHIFTS + 1:06}.json") as file:
    signed = json.load(file)["content"]
assert signed["is_signed"] and len(signed["paragraphs"]) == 25, signed
