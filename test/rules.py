#!/usr/bin/env python3
# Prunes twenty years of mail by 1,200 `from` rules with the built program. It compares the result
# with Python's own reading of the addresses, and the time with that of a run with no rules.
import datetime
import email.utils
import os
import random
import resource
import subprocess
from pathlib import Path

random.seed(1)
# Half of the senders are bulk. Nobody writes from d2000 or d2001.
rules = [("bulk", f"@D{number}.example") for number in range(0, 1000, 2)]
rules += [("keep", f"user{number % 50}@mail.d{number}.example") for number in range(498)]
rules += [("keep", "@d2000.example"), ("bulk", "@d2001.example")]
# Some of these are repeated, cover one another or overlap the rules above.
rules += [("drop", f"@{random.choice(['', 'mail.'])}d{random.randrange(300)}.example") for _ in range(199)]
rules += [("drop", "@d2000.example")]
random.shuffle(rules)
Path("rules").write_text("".join(f"{action} from {value}\n" for action, value in rules))
values_of = {kind: {value.lower() for action, value in rules if action == kind} for kind in ["keep", "bulk"]}
drop_rules = [(number, value) for number, (action, value) in enumerate(rules, 1) if action == "drop"]

start = datetime.datetime(2003, 1, 1)
messages, kept, met, earliest, drop_lines = [], set(), set(), {}, {}
for index in range(200_000):
    received_at = start + datetime.timedelta(hours=random.randrange(20 * 365 * 24))
    is_deleted = random.randrange(4) == 0
    address = f"User{random.randrange(50)}@{random.choice(['', 'not', 'mail.'])}d{random.randrange(1000)}.example"
    author = random.choice(["{}", "{} (a@d0.example)", '"Lee, a@d0.example" <{}>', "Ann\n\t<{}>"]).format(address)
    header = f"From: {author}\nTo: me@d0.example\nSubject: {index}\n" + ("X-Status: D\n" if is_deleted else "")
    messages.append(f"From - {received_at.ctime()}\n{header}\n" + "Hello, and so on.\n" * 50 + "\n")

    whole = email.utils.parseaddr(author.replace("\n", ""))[1].lower()
    parts = whole.split("@")[1].split(".")
    values = {whole} | {"@" + ".".join(parts[at:]) for at in range(len(parts))}
    met |= values
    if values & values_of["keep"]:
        kept.add(index)

    if line := next((number for number, value in drop_rules if value in values), None):
        drop_lines[index] = line
        continue

    is_bulk = bool(values & values_of["bulk"])
    for rivals, is_rival in enumerate([True, not is_deleted, not is_deleted and not is_bulk]):
        if is_rival:
            key = (received_at.date(), rivals)
            earliest[key] = min(earliest.get(key, (received_at, index)), (received_at, index))

kept |= {index for _, index in earliest.values()}
Path("mail").write_text("".join(messages))
command = [os.environ["PROGRAM"], "mail", "--days=1000000", "--weeks=0", "--months=0"]


# It's the processor's time, which a busy machine changes less than the clock's.
def seconds_for(arguments):
    before = resource.getrusage(resource.RUSAGE_CHILDREN)
    subprocess.run(command + ["--dry-run"] + arguments, check=True, capture_output=True)
    after = resource.getrusage(resource.RUSAGE_CHILDREN)
    return after.ru_utime + after.ru_stime - before.ru_utime - before.ru_stime


plain, ruled = map(min, zip(*[(seconds_for([]), seconds_for(["--rules=rules"])) for _ in range(7)]))
assert ruled < 2 * plain, (plain, ruled)

listed = subprocess.run(command + ["--rules=rules", "--dry-run"], check=True, capture_output=True, text=True)
assert [line.split("\t")[:2] for line in listed.stdout.splitlines()] == [
    [str(index + 1), f"dropped by line {drop_lines[index]}" if index in drop_lines else "one per day"]
    for index in range(len(messages))
    if index not in kept
]

run = subprocess.run(command + ["--rules=rules"], check=True, capture_output=True, text=True)
unmatched = [number for number, (_, value) in enumerate(rules, 1) if value.lower() not in met]
assert run.stderr.splitlines()[:-1] == [f"line {number} matches no message" for number in unmatched]
assert Path("mail").read_text() == "".join(messages[index] for index in sorted(kept))
