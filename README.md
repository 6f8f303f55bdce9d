# prune-mail

Trims an mbox archive without losing its history. It keeps all recent mail, then the earliest message
of each day, then of each week, then of each month, and drops the rest. Flagged messages are always
kept. So are messages with no receipt time, which are reported on standard error.

    stet build -o tmp/prune-mail
    tmp/prune-mail archive.mbox --days 60 --weeks 26 --months 120 --dry-run
    tmp/prune-mail archive.mbox --days 60 --weeks 26 --months 120

| Option | Keeps |
|-|-|
| `--recent N` | everything from today and the N days before it (30 if it's left out) |
| `--days N` | one message a day, for the N days before those |
| `--weeks N` | one a week, for the N weeks before those |
| `--months N` | one a month, for the N months before those. Anything older is dropped |

Days are in UTC, and weeks begin on Monday. A week that spans two months also keeps the new month's
earliest message, since the monthly tier will need it.

`--dry-run` (or `-n`) changes nothing. It prints a line for each message that would be dropped, with
tabs between its number in the file, the rule, the receipt time, the sender and the subject:

    1	too old	2009-05-01T08:00:00Z	ann@example.com	Lunch
    3	one per month	2022-11-20T09:00:00Z	bob@example.com	Minutes

A real run writes the pruned copy beside the archive, and swaps it in once it's on the disk. If
another program has changed the archive meanwhile, has it locked or (on Linux) has it open for
writing, the archive is left alone. The swap itself is under an fcntl lock, and no dot-lock is taken.
A delivery that starts in that last instant is safe only if it opens the file again after waiting for
the lock, so prune an archive, and not a busy inbox.

The exit code is 0 for success, 1 for a failure, 2 for a wrong command line, and 3 if the archive was
in use.

A million messages (3 GB) take under 10 seconds and 250 MB. Memory also has to hold the largest
message twice, or as much of the file as a wrong Content-Length field claims.

## What's proved
- Given each message's receipt time and flag, one that's flagged or has no time is never dropped.
- Mail that's no older than the recent window, or is dated in the future, is never dropped.
- In each tier the earliest message of a day, week or month is kept, and the first in the file wins a
  tie. If there's a monthly tier, a month's earliest isn't dropped on its way there. Any other message
  is dropped by the rule of its tier, unless it's flagged, recent or one that can't be judged.
- A dry run changes no file.

## What's only tested
- Splitting the archive into messages, and finding their times and flags.
- The calendar: which day, week or month a time falls in, and which of the older tiers.
- Pruning nightly keeps the same messages as pruning once on the last night.
- The dry run's list and the pruned copy follow those decisions, and kept messages keep their order
  and their bytes.
- The copy is written and synced before the swap, so a kill, a power cut or a failing disk leaves the
  old archive or the pruned one.
- Two runs at once, and mail that's delivered during a run. That the archive hasn't changed is checked
  before every swap, by its identity, size and modification time.
