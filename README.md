# prune-mail

Trims an mbox archive without losing its history. It keeps all recent mail, then the earliest message
of each day, then of each week, then of each month, and drops the rest. Messages that are flagged in
X-Status or in Evolution, or starred in Thunderbird or an English Gmail export, are always kept. So are
messages with no receipt time, and those whose start or end is in doubt, which are reported on standard
error.

    stet build -o tmp/prune-mail
    tmp/prune-mail archive.mbox --days 60 --weeks 26 --months 120 --dry-run
    tmp/prune-mail archive.mbox --days 60 --weeks 26 --months 120

| Option | Keeps |
|-|-|
| `--recent N` | everything from today and the N days before it (30 if it's left out) |
| `--days N` | one message a day, for the N days before those |
| `--weeks N` | one a week, for the N weeks before those |
| `--months N` | one a month, for the N months before those. Anything older is dropped |
| `--rules FILE` | what your own rules ask for (see below) |

Days are in UTC, and weeks begin on Monday. A week that spans two months also keeps the new month's
earliest message, since the monthly tier will need it.

If the earliest message of a day, week or month is marked deleted, the earliest one that isn't is kept
too, so compacting the folder doesn't empty that period. The marks are a D in X-Status, and those of
Thunderbird and Evolution. Deleting a message after its rivals were dropped doesn't bring them back.

`--dry-run` (or `-n`) changes nothing. It prints a line for each message that would be dropped, with
tabs between its number in the file, the rule, the receipt time, the sender and the subject:

    1	too old	2009-05-01T08:00:00Z	ann@example.com	Lunch
    3	one per month	2022-11-20T09:00:00Z	bob@example.com	Minutes

The sender, here and in warnings, is the From field's first address, or else the From line's sender.

A real run writes the pruned copy beside the archive, and swaps it in once it's on the disk. If
another program has changed the archive meanwhile, holds an fcntl lock on it or (on Linux) has it open
for writing, the archive is left alone.

For the swap itself, a run takes an fcntl lock and the dot-lock, `archive.mbox.lock`. If the archive is
a symbolic link, it's the real file's dot-lock. So mail can be delivered at any time by a program that
takes that lock before it opens the archive. If the lock is already there, the run changes nothing and
names it. A dry run, or one that drops nothing, ignores it. Don't take the lock yourself around a run,
which would then give way to you.

A kill, a power cut or a failing disk can leave a stale lock, and so can another program. A run never
removes one, however old it is. If the lock stays, check that no delivery, mail reader or prune-mail is
using the archive, and then delete the file that the run names. Deleting a lock that's still in use can
lose mail.

The exit code is 0 for success, 1 for a failure, 2 for a wrong command line or a bad rule, and 3 if the
archive was in use.

## Rules
`--rules FILE` reads one UTF-8 file, with a rule on each line. Their order doesn't change what's kept,
and blank lines and those that begin with `#` are skipped.

    keep from @bank.example
    keep label Tax papers
    bulk has List-Unsubscribe
    drop from @news.example
    drop subject Your login code

A message that matches a `keep` rule is kept, even if it's too old or marked deleted. `bulk` rules drop
nothing that you'd have kept with no rules: each day, week and month just keeps its earliest message
that's neither bulk nor marked deleted as well. A message that matches both kinds is kept, and counts as
bulk.

A message that matches a `drop` rule is dropped, bulk or not, even if that leaves its day, week or month
empty. Each period chooses from its other messages. A dry run gives the rule as `dropped by line 4`,
which is the first `drop` rule in the file that matches, even if the schedule would have dropped the
message anyway.

A `drop` rule doesn't override what's always kept. A message stays if it's flagged, matches a `keep`
rule, has no receipt time or is in doubt, and a recent one stays until it leaves the recent window. It
still takes no other message's place.

| Test | Matches if the rest of the line is |
|-|-|
| `from` | an address in the From field, or the From line's sender. `@domain` covers that domain and its subdomains |
| `to` | the same, for To and Cc |
| `subject` | part of the decoded subject, with its tabs as spaces |
| `label` | one whole label in X-Gmail-Labels, or tag in X-Mozilla-Keys |
| `has` | the name of a field in the header |

ASCII letters match in either case, and other characters exactly. If a field is repeated, any of them
counts. The body, display names and comments never do.

A malformed address is taken as it stands if it ends in `@` and a domain, and is otherwise ignored by
rules and listings, as `root` is. So is everything from a `<` that has no `>`.

A bad line stops the run with 2, and a file that can't be read stops it with 1, before anything is listed
or changed. A rule that matches nothing gets a warning, such as `line 3 matches no message`, and the run
goes on. So try new rules in a dry run.

## Limits
- Gmail's star counts only in English. A message whose label is `Markiert`, say, and not `Starred`, is
  pruned like any other, unless you add `keep label Markiert`.
- A Gmail label with a comma in it can't be matched whole, since every comma separates labels.
- Adding a `bulk` rule to an existing file may change which message a period keeps. The one that was kept
  as the earliest that isn't bulk may now be bulk, and be dropped.
- A whole message that's pasted into another, with its From line unquoted, is taken for a message of its
  own. It doesn't share the outer one's flag or rules, and if it's dropped, by the schedule or a `drop`
  rule, the rest of the outer one goes with it.
- A message with a damaged or unusual first line may be taken for more of the message before it, and be
  dropped with that one, unreported. That happens if it begins with "From" and a tab, or with an unusual
  From line, such as "From root", that has no header or is joined to another line. It also happens if its
  From line is joined to a quoting `>` or, having no time, to a space in a subject.

A million messages (3 GB) take under 10 seconds and about 300 MB. Memory also has to hold the largest
message twice, or as much of the file as a wrong Content-Length field claims. A run can take minutes if
thousands of wrong Content-Length fields all end inside one line that's megabytes long. A thousand `from`
rules add about half to a run. Only `subject` rules take longer the more of them there are.

## What's proved
The proofs begin with the messages and From-line dates that extra/mbox reads, and end with the calls
that write and print. They rely on the standard library, and cover the years 0 to 9999.

**What's never dropped, even by a `drop` rule**
- A message with one of those four flags in any field of its header, whatever else the header holds.
  This leaves out a Gmail star that shows only once the labels are decoded.
- A message in which a `keep` rule's address, domain, label, field or part of a subject was found,
  wherever that rule is among those that were read.
- A message with a line inside it that begins with "From ", and a field (`Name:`) in the paragraph
  below that. It may hold a second message, so it's reported.
- A message for which no receipt time was found. It's reported too, unless extra/mbox takes it for
  a folder's own data.
- Both parts of a message, once one part has been found to be cut off the other.
- Mail that's no older than the recent window, or is dated in the future.

**The schedule**
- By the standard library's calendar, each tier covers just the days, weeks or months that the options
  ask for, and two messages compete only if they share that day, week or month.
- Of the messages that weren't found to match a `drop` rule, the earliest of each is kept, and so are the
  earliest that isn't marked deleted and the earliest that isn't bulk either. The first in the file wins
  a tie. If there's a monthly tier, none of a month's is dropped on its way there.
- Any other message is dropped, unless it's recent, has no time, is reported, was found to match a `keep`
  rule, or has a flag or Gmail labels. Its rule is the first `drop` rule that it was found to match, or
  else that of its tier. So with no `drop` rule, every message with a time competes, and only the tiers
  drop mail.
- A message with a receipt time counts as deleted just when some field of its header has one of the
  three marks, and as bulk just when it was found to match a `bulk` rule.
- Protecting more messages, as a new `keep` rule does, costs no message and changes nothing for the
  others. Nor is any lost by calling some bulk where none was, as a first rules file may, unless
  it matches one of that file's `drop` rules.
- When more messages match a `drop` rule, as with a new one, no other message is lost.
- If pruning once on the last night would keep a message, so does each earlier run with the same
  options. That takes each message's time, and whether it's flagged, marked deleted, in doubt or matched
  by each kind of rule, to be the same on each night.
- A folder's own data, as extra/mbox tells it, takes no message's place.

**What a run does**
- If it's given a rules file, it lists and changes nothing until that has been read and accepted.
- It reads the archive until extra/mbox has no more messages, and judges each by its own time, flag,
  mark and matches.
- A real run adds the stored bytes of each kept message to the copy, once and in order, and nothing
  else. The messages' places in the file leave no gap and don't overlap.
- There's at most one swap. It comes only after that copy is complete and synced, and after the archive
  has been locked and a last look has found its identity, size and times as they were before it was read.
- The run creates the real file's dot-lock only once the copy is synced, and before that last look. It
  doesn't remove it before the swap, and goes on to release it whether the run succeeds or fails.
- A run asks to change no file but the archive, which it saves by way of the hidden copy, and that
  dot-lock. It removes the lock only if it has created it. package.stet can't name the lock, so it allows
  any file, and it's these proofs that hold the program to those.
- A dry run changes no file. It prints a line for each message that a real run would drop at that
  moment, in order, with its number and its rule, and no other line on standard output.

## What's only tested
- Splitting the file into messages, where each one ends, that the last one ends with the file, and
  reading a From line's date.
- Reading the rules, and telling a bad line. Finding what a rule names in a message, and that the other
  rules don't affect that. The warnings for rules that match nothing, and the time that rules take.
- Finding a star in encoded Gmail labels, and that other labels don't keep a message.
- Telling placeholder dates and folder data, a From line that's joined to the end of another line or
  is among lines that end in CR, and a message that was cut off the one before it. Also that ordinary
  mail isn't taken for any of these.
- That nightly runs keep no more than one run would, and that a second run drops nothing.
- The time, sender and subject in a report's lines, the rules' wording, and the totals.
- That a kill, a power cut or a failing disk leaves the old archive or the pruned one.
- That mail that's delivered under the dot-lock isn't lost, at any point of a run. That releasing the lock
  removes it for good, unless the disk fails or another's lock has taken its place.
- Two runs at once, and mail that's delivered or flagged during a run: that the last look, which is made
  before every swap, notices the change, and that the fcntl lock is on the archive and lasts until the
  swap is done.
