#!/usr/bin/env python3
# Delivers mail under the dot-lock, aimed at the instant when the built program swaps the archive.
import os
import random
import subprocess
import time
from pathlib import Path

old = b"From ann@example.com Fri May  1 08:00:00 2020\nSubject: Old\n\nHello.\n\n"
flagged = b"From ann@example.com Fri May  1 09:00:00 2020\nX-Status: F\n\nHello.\n\n"
arrival = b"From bob@example.com Fri May  1 10:00:00 2020\nX-Status: F\n\nNew.\n\n"

# The real file's name isn't UTF-8, and the program is only given a link to it.
store = Path("store")
store.mkdir()
archive = store / os.fsdecode(b"caf\xe9 mail")
lock = Path(f"{archive}.lock")
Path("link").symlink_to(archive)


def deliver():
    while True:
        try:
            lock.touch(exist_ok=False)
            break
        except FileExistsError:
            assert run.poll() is None or not lock.exists(), "the run left its lock"
    with open(archive, "ab") as file:
        time.sleep(0.002)
        file.write(arrival)
    lock.unlink()


# The delivery comes earlier after a run that swapped, and later after one that gave way.
random.seed(1)
delay = 0.0
for _ in range(300):
    archive.write_bytes(old + flagged)
    command = [os.environ["PROGRAM"], "link", "--days=1", "--weeks=1", "--months=1"]
    run = subprocess.Popen(command, stderr=subprocess.DEVNULL)
    while run.poll() is None and len(os.listdir(store)) == 1:
        pass  # Wait for the copy to appear.
    due = time.perf_counter() + delay * random.uniform(0.8, 1.2)
    while time.perf_counter() < due:
        pass
    deliver()

    code = run.wait()
    expected = {0: flagged + arrival, 3: old + flagged + arrival}[code]
    assert archive.read_bytes() == expected, code
    assert os.listdir(store) == [archive.name]
    delay = delay * 0.9 if code == 0 else min(delay * 1.1 + 0.00001, 0.05)
