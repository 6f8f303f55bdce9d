# prune-mail

Trims an mbox archive without losing its history. It keeps all recent mail, then the earliest message
of each day, then of each week, then of each month, and drops the rest. Messages that are flagged in
X-Status or in Evolution, or starred in Thunderbird or an English Gmail export, are always kept. So are
messages with no receipt time, and those whose start or end is in doubt, which are reported on standard
error.

    stet build -o tmp/prune-mail
    tmp/prune-mail archive.mbox --days 60 --weeks 26 --months 120 --dry-run
    tmp/prune-mail archive.mbox --days 60 --weeks 26 --months 120

| Option | Keeps |
|-|-|
| `--recent N` | everything from today and the N days before it (30 if it's left out) |
| `--days N` | one message a day, for the N days before those |
| `--weeks N` | one a week, for the N weeks before those |
| `--months N` | one a month, for the N months before those. Anything older is dropped |
| `--rules FILE` | what your own rules ask for (see below) |

A message's receipt time is the one on its From line. That's in UTC if it says `GMT` or `UTC` or has no
zone, and any other zone name gives no time. A converter may have put its own time there, so a message has
no receipt time if its header's date is more than 720 hours earlier. That date is the one after the last
semicolon of the first Received field, or with no Received field, the first Date field's.

A From line with no empty line just above it starts a message only if it's outside any header, and the
header below it has a From field. Otherwise the parts on both sides of it are kept and reported. A message
with a correct Content-Length is one message, whatever it holds.

Days are in UTC, and weeks begin on Monday. A week that spans two months also keeps the new month's
earliest message, since the monthly tier will need it.

If the earliest message of a day, week or month is marked deleted, the earliest one that isn't is kept
too, so compacting the folder doesn't empty that period. The marks are a D in X-Status, and those of
Thunderbird and Evolution. Deleting a message after its rivals were dropped doesn't bring them back.

`--dry-run` (or `-n`) changes nothing. It prints a line for each message that would be dropped, with
tabs between its number in the file, the rule, the receipt time, the sender and the subject:

    1	too old	2009-05-01T08:00:00Z	ann@example.com	Lunch
    3	one per month	2022-11-20T09:00:00Z	bob@example.com	Minutes

The sender, here and in warnings, is the From field's first address, or else the From line's sender.

A real run writes the pruned copy beside the archive, and swaps it in once it's on the disk. If
another program has changed the archive meanwhile, holds an fcntl lock on it or (on Linux) has it open
for writing, the archive is left alone.

For the swap itself, a run takes an fcntl lock and the dot-lock, `archive.mbox.lock`. If the archive is
a symbolic link, it's the real file's dot-lock. So mail can be delivered at any time by a program that
takes the real file's dot-lock before it opens the archive. If the lock is already there, the run changes
nothing and names it. A dry run, or one that drops nothing, ignores it. Don't take the lock yourself around
a run, which would then give way to you.

**Any other delivery can be lost, unnoticed,** with both programs reporting success. That can happen if it
opens the archive before locking it, as Python's `mailbox` does, or locks only a symbolic link's name.

A kill, a power cut or a failing disk can leave a stale lock, and so can another program. A run never
removes one, however old it is. If the lock stays, check that no delivery, mail reader or prune-mail is
using the archive, and then delete the file that the run names. Deleting a lock that's still in use can
lose mail.

The exit code is 0 for success, 1 for a failure, 2 for a wrong command line or a bad rule, and 3 if the
archive was in use.

## Rules
`--rules FILE` reads one UTF-8 file, with a rule on each line. Their order doesn't change what's kept,
and blank lines and those that begin with `#` are skipped. Lines end in LF or CR LF. One that has a CR with
more text after it is a bad line, even if it's a comment.

    keep from @bank.example
    keep label Tax papers
    bulk has List-Unsubscribe
    drop from @news.example
    drop subject Your login code

A message that matches a `keep` rule is kept, even if it's too old or marked deleted. `bulk` rules drop
nothing that you'd have kept with no rules: each day, week and month just keeps its earliest message
that's neither bulk nor marked deleted as well. A message that matches both kinds is kept, and counts as
bulk.

A message that matches a `drop` rule is dropped, bulk or not, even if that leaves its day, week or month
empty. Each period chooses from its other messages. A dry run gives the rule as `dropped by line 4`,
which is the first `drop` rule in the file that matches, even if the schedule would have dropped the
message anyway.

A `drop` rule doesn't override what's always kept. A message stays if it's flagged, matches a `keep`
rule, has no receipt time or is in doubt, and a recent one stays until it leaves the recent window. It
still takes no other message's place.

| Test | Matches if the rest of the line is |
|-|-|
| `from` | an address in the From field, or the From line's sender. `@domain` covers that domain and its subdomains |
| `to` | the same, for To and Cc |
| `subject` | part of the decoded subject, with its tabs as spaces |
| `label` | one whole label in X-Gmail-Labels, or tag in X-Mozilla-Keys |
| `has` | the name of a field in the header |

ASCII letters match in either case, and other characters exactly. If a field is repeated, any of them
counts. The body, display names and comments never do. Only a value that's written beginning with `@`
covers a domain, so `""@example.com` is one address.

A malformed address is taken as it stands if it ends in `@` and a domain, and is otherwise ignored by
rules and listings, as `root` is. So is everything from a `<` that has no `>`.

A bad line stops the run with 2, and a file that can't be read stops it with 1, before anything is listed
or changed. A rule that matches nothing gets a warning, such as `line 3 matches no message`, and the run
goes on. So try new rules in a dry run.

## Limits
- Gmail's star counts only in English. A message whose label is `Markiert`, say, and not `Starred`, is
  pruned like any other, unless you add `keep label Markiert`.
- A Gmail label with a comma in it can't be matched whole, since every comma separates labels.
- Adding a `bulk` rule to an existing file may change which message a period keeps. The one that was kept
  as the earliest that isn't bulk may now be bulk, and be dropped.
- Converted mail is still pruned by the time of its conversion if its header's date is missing, can't be
  read or is within 720 hours of that time. If it has a Received field whose date can't be read, its Date
  field isn't tried.
- Mail that fails the 720-hour test is kept and reported for good. That includes mail that was really
  delayed so long, and mail with no Received field whose sender wrote too early a date.
- An unquoted From line inside a letter is still taken for the start of a message if it has an empty line
  above it and a usual field below it, such as `Status:` or `To:`. With no empty line above, it takes a From
  field below. So a log or a pasted message can still be cut off, unless a correct Content-Length covers it.
  That part doesn't share the letter's flag or rules, and may take another message's place. If it's dropped,
  by the schedule or a `drop` rule, the rest of the letter goes with it, unreported.
- A Content-Length protects nothing if the file ends inside it, or if it ends anywhere but before empty
  lines and then a From line, whole or torn, or the end of the file. A wrong one that happens to end in such
  a place joins the messages that it covers, which are kept and reported.
- A real message with no From field and no empty line above it is kept and reported for good, with the one
  before it. Dropping the mail between two messages can leave them so.
- A run can't know that mail that's yet to come will put the file's last message in doubt. If that message
  is old enough to drop, it's dropped, where a single run after the delivery would have kept both.
- Bytes that aren't UTF-8 are listed and matched as U+FFFD, so a rule can't tell apart two addresses that
  differ only in those.
- A message with a damaged or unusual first line may be taken for more of the message before it, and be
  dropped with that one, unreported. That happens if it begins with "From" and a tab, or with an unusual
  From line, such as "From root", that has no header or is joined to another line. It also happens if its
  From line is joined to a quoting `>` or, having no time, to a space in a subject.

A million messages (3 GB) take under 10 seconds and about 300 MB. Memory also has to hold the largest
message twice, or as much of the file as a wrong Content-Length field claims. A run can take minutes if
thousands of wrong Content-Length fields all end inside one line, or one run of empty lines, that's
megabytes long. A thousand `from` rules add about half to a run. Only `subject` rules take longer the more
of them there are.

## What's proved
The proofs rely on the standard library, and cover the years 0 to 9999. They begin after two jobs that
are only tested:
- **Splitting the file into messages, and reading each one's date.** Below, a message is whatever
  src/splitting.stet takes for one, with the library extra/mbox. It may start a new one at a line of a body
  that looks like a From line, and the two parts can then be kept or dropped separately, even if the first
  is flagged.
- **Reading your rules, and finding what they name in a header.** Below, a message matches a rule if the
  program found that it does. It isn't proved that no match is missed, or that none is found wrongly.

**What's never dropped, even by a `drop` rule**
- A message that's flagged in X-Status or Evolution, or starred in Thunderbird or Gmail, whatever else
  its header holds. Finding a Gmail star among encoded labels is only tested.
- A message that matches a `keep` rule, wherever that rule is in the file.
- Mail that's no older than the recent window, or is dated in the future.
- A message for which no receipt time was found. It's reported too, unless it's a folder's own data.
- A message whose header's date was found to be more than 720 hours before its From line's time. It has no
  receipt time, so it takes no other's place. Finding and reading that date is only tested.
- A message that, after the split, still has a line inside it that begins with "From ", and a field
  (`Name:`) in the paragraph below that. It may hold a second message, so it's reported.
- A message that's reported as "may be part of the message before it", and the one before it. That
  includes each one whose From line was found to be inside a header, or to have no empty line above it and
  no From field below. Finding what's above a From line is only tested.

**The schedule**
- Each tier covers just the days, weeks or months that the options ask for, and two messages compete only
  if they share that day, week or month.
- Each of those periods keeps its earliest message, its earliest that isn't marked deleted, and its
  earliest that's neither bulk nor marked deleted. The first in the file wins a tie. Mail that matches a
  `drop` rule doesn't compete, and nor does a folder's own data.
- If there's a monthly tier, the daily and weekly tiers don't drop a message that its month will keep.
- Every other message is dropped, unless it's reported as kept. For mail that has Gmail labels, this is
  only tested.
- A message is dropped by the first `drop` rule that it matches, or else by its tier. So with no `drop`
  rule, only the tiers drop mail.
- A message counts as deleted just when its header has one of the three deletion marks, and as bulk just
  when it matches a `bulk` rule.

**Adding rules, and pruning every night**

These take the file to be split the same way in each run, and each message to have the same time, flags,
marks and doubts, and to match the old rules as it did.
- Adding a `keep` rule costs you no message, and changes nothing for those that it doesn't match.
- Adding a `drop` rule costs you no message that it doesn't match.
- Giving a rules file where you had none costs you only messages that its `drop` rules match.
- With the same options and rules, pruning every night costs you no message that pruning once, on the
  last night, would have kept.

**What a run does**
- If it's given a rules file, it lists and changes nothing until that has been read and accepted.
- It reads the archive until extra/mbox has no more messages, and judges each by its own time, flag,
  mark and matches.
- A real run adds the stored bytes of each kept message to the copy, once and in order, and nothing
  else. The messages' places in the file leave no gap and don't overlap.
- There's at most one swap. It comes only after that copy is complete and synced, and after the archive
  has been locked and a last look has found its identity, size and times as they were before it was read.
- The run creates the real file's dot-lock only once the copy is synced, and before that last look. It
  doesn't remove it before the swap. It reaches the step that releases the lock whether it succeeds or
  fails, but that this step removes the lock is only tested.
- A run changes no file but the archive, its hidden copy and that dot-lock, although package.stet allows
  any file. It never removes a lock unless it has created one of that name.
- A dry run changes no file. It prints a line for each message that a real run would drop at that
  moment, in order, with its number and its rule, and no other line on standard output.

## What's only tested
- Splitting the file into messages, where each one ends, that the last one ends with the file, and
  reading a From line's date. That includes following a Content-Length, and an unusual first line.
- Reading a header's date, and that a From line's time stands if that date is no more than 720 hours earlier.
- Reading the rules, numbering their lines, and telling a bad one. Finding what a rule names in a message,
  that a rule for one address matches no other, and that the other rules don't affect a match. The warnings
  for rules that match nothing, and the time that rules take.
- Finding a star in encoded Gmail labels, and that other labels don't keep a message.
- Telling placeholder dates and folder data, a From line that's joined to the end of another line or
  is among lines that end in CR, and a message that was cut off the one before it. Also that ordinary
  mail isn't taken for any of these.
- That nightly runs cost you nothing where dropping a message changes what's above the next one's From line.
  That they otherwise keep no more than one run would, and that a second run drops nothing.
- The time, sender and subject in a report's lines, the rules' wording, and the totals.
- That a kill, a power cut or a failing disk leaves the old archive or the pruned one.
- That mail that's delivered under the real file's dot-lock isn't lost, at any point of a run. That releasing
  the lock removes it for good, unless the disk fails or another's lock has taken its place.
- Two runs at once, and mail that's delivered or flagged during a run: that the last look, which is made
  before every swap, notices the change, and that the fcntl lock is on the archive and lasts until the
  swap is done.
