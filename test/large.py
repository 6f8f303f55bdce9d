#!/usr/bin/env python3
# Prunes twenty years of mail with the built program, and compares the result with Python's own
# calendar. Each tier is tried by itself and reaches back for good, so today's date doesn't matter.
import datetime
import os
import random
import subprocess
from pathlib import Path

random.seed(1)
start = datetime.datetime(2003, 1, 1)
messages = []
for number in range(300_000):
    received_at = start + datetime.timedelta(hours=random.randrange(20 * 365 * 24))
    is_flagged = random.randrange(500) == 0
    is_deleted = random.randrange(4) == 0
    flag = random.choice(["X-Status: F\n", "X-Evolution: 00000001-0018\n"]) if is_flagged else ""
    mark = random.choice(["X-Status: D\n", "X-Mozilla-Status: 0009\n", "X-Evolution: 00000001-0012\n"])
    header = f"Subject: {number}\n{flag}" + (mark if is_deleted else "")
    body = ">From here\n" * (300_000 if number % 50_000 == 0 else random.randrange(30))
    text = f"From ann@example.com {received_at.ctime()}\n{header}\n{body}\n"
    messages.append((received_at, is_flagged, text.encode(), is_deleted))

for tier, rule, period_of in [
    ("days", "one per day", lambda moment: moment.date()),
    ("weeks", "one per week", lambda moment: moment.isocalendar()[:2]),
    ("months", "one per month", lambda moment: (moment.year, moment.month)),
]:
    earliest = {}
    for index in sorted(range(len(messages)), key=lambda index: messages[index][0]):
        received_at, _, _, is_deleted = messages[index]
        earliest.setdefault((period_of(received_at), "of all"), index)
        if not is_deleted:
            earliest.setdefault((period_of(received_at), "undeleted"), index)
    kept = set(earliest.values()) | {index for index, m in enumerate(messages) if m[1]}

    Path("mail").write_bytes(b"".join(m[2] for m in messages))
    counts = {"days": 0, "weeks": 0, "months": 0, tier: 1_000_000}
    command = [os.environ["PROGRAM"], "mail"] + [f"--{name}={n}" for name, n in counts.items()]

    listed = subprocess.check_output(command + ["--dry-run"], text=True).splitlines()
    expected = [[str(index + 1), rule] for index in range(len(messages)) if index not in kept]
    assert [line.split("\t")[:2] for line in listed] == expected, tier

    subprocess.check_call(command)
    assert Path("mail").read_bytes() == b"".join(messages[index][2] for index in sorted(kept)), tier
