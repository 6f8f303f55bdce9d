# prune-mail

prune-mail trims an mbox file that holds years of mail, without losing its history. It's meant to be run
every night. It keeps all your recent mail, then one message for each day before that, then one for each
week, and then one for each month. It drops the rest, apart from mail that you've flagged or that it
can't judge.

**If mail is still delivered to your archive, first read the [warning about deliveries](#warning-about-deliveries).**

## Try it
Build the program, and go to the folder that it's in.

```
stet build -o tmp/prune-mail
cd tmp
```

Make a small archive, with three messages from May 2020 and one from June.

```sh
cat > demo.mbox <<'END'
From ann@example.com Fri May  1 08:00:00 2020
Subject: Lunch

From bob@example.com Sat May  2 09:00:00 2020
Subject: Minutes

From ann@example.com Sun May  3 10:00:00 2020
Subject: Contract
X-Status: F

From bob@example.com Mon Jun  1 11:00:00 2020
Subject: Holiday

END
```

Ask what would be dropped if you kept 60 days, then 26 weeks, and then so many months that they never run
out. A dry run changes nothing.

```sh
./prune-mail demo.mbox --days 60 --weeks 26 --months 99999 --dry-run
```
```text
2	one per month	2020-05-02T09:00:00Z	bob@example.com	Minutes
would keep 3 messages and drop 1
```

Each dropped message gets a line with its number in the file, the reason, its receipt time, its sender and
its subject, with tabs between them. Lunch and Holiday stay because each is the earliest of its month, and
Contract stays because it's flagged. Now do it for real, and see what's left.

```sh
./prune-mail demo.mbox --days 60 --weeks 26 --months 99999
grep Subject demo.mbox
```
```text
kept 3 messages and dropped 1
Subject: Lunch
Subject: Contract
Subject: Holiday
```

A real run writes the pruned copy beside the archive, and swaps it in once it's on the disk. The exit code
is 0 for success, 1 for a failure, 2 for a wrong command line or a bad rule, and 3 if the archive was in use.

## Warning about deliveries
For the swap, a run takes an fcntl lock and the dot-lock, which is a file such as `demo.mbox.lock`. If the
archive is a symbolic link, it's the real file's dot-lock. So mail can be delivered at any time by a program
that takes the real file's dot-lock before it opens the archive.

**Any other delivery can be lost, unnoticed,** with both programs reporting success. That can happen if it
opens the archive before locking it, as Python's `mailbox` does, or locks only a symbolic link's name.

If the dot-lock is already there, the run changes nothing and names it, so don't take it yourself around a
run. A kill, a power cut, a failing disk or another program can leave a stale lock, which a run never
removes. If it stays, check that no delivery, mail reader or prune-mail is using the archive, and then
delete it. Deleting a lock that's still in use can lose mail.

## What's kept
| Option | What it keeps |
|-|-|
| `--recent N` | Everything from today and the N days before it. N is 30 if you leave this out. |
| `--days N` | One message a day, for the N days before those. |
| `--weeks N` | One a week, for the N weeks before those. |
| `--months N` | One a month, for the N months before those. Anything older is dropped. |

Each day, week or month keeps its earliest message, by the receipt time on the `From ` line that starts it.
Days are in UTC, and weeks begin on Monday. If that message is marked deleted, the earliest one that isn't
is kept too.

A message is always kept if it's flagged in X-Status or Evolution, or starred in Thunderbird or Gmail. So
is one that can't be judged, and that's reported on standard error. It may be unclear where it starts or
ends, or it may have no receipt time. A time doesn't count if it's more than 720 hours after the date in the
header, since a program that converted the mail may have written it.

## Your own rules
`--rules FILE` reads a file with a rule on each line, in any order. Try new rules in a dry run.

```
# Blank lines and comments are skipped.
keep from @bank.example
bulk has List-Unsubscribe
drop subject Your login code
```

- `keep` keeps a message however old it is.
- `bulk` is for mail such as newsletters, and drops nothing that you'd have kept with no rules. Each day, week
  and month just keeps its earliest message that's neither bulk nor marked deleted as well.
- `drop` drops a message once it's no longer recent, even if that leaves its day, week or month empty. It
  spares mail that's always kept, or that matches a `keep` rule.

| Second word | It matches if the rest of the line is |
|-|-|
| `from` | an address in the From field, or the From line's sender. `@domain` covers a domain and its subdomains |
| `to` | the same, for To and Cc |
| `subject` | part of the subject |
| `label` | one whole Gmail label or Thunderbird tag |
| `has` | the name of a field in the header |

ASCII letters match in either case. A bad line stops the run, and a rule that matches nothing gets a
warning. [NOTES.md](NOTES.md) has the finer points of these rules, and of the rest of the program.

## Limits
**Flags and rules**
- Gmail's star counts only in English. A message whose label is `Markiert`, say, and not `Starred`, is
  pruned like any other, unless you add `keep label Markiert`.
- A Gmail label with a comma in it can't be matched whole, since every comma separates labels.
- Adding a `bulk` rule to an existing file may change which message a period keeps. The one that was kept
  as the earliest that isn't bulk may now be bulk, and be dropped.
- Bytes that aren't UTF-8 are listed and matched as U+FFFD, so a rule can't tell apart two addresses that
  differ only in those. A `drop` rule with that character is accepted, and matches both.

**Receipt times**
- Converted mail is still pruned by the time of its conversion if its header's date is missing, can't be
  read or is within 720 hours of that time. If it has a Received field whose date can't be read, its Date
  field isn't tried.
- Mail that fails the 720-hour test is kept and reported for good. That includes mail that was really
  delayed so long, and mail with no Received field whose sender wrote too early a date.

**Where a message starts and ends**
- An unquoted From line inside a letter is taken for the start of a message if it has an empty line above
  it and a usual field below it, such as `Status:` or `To:`. With no empty line above, it takes a From field
  below. So a log or a pasted message can be cut off, unless a correct Content-Length covers it. That part
  doesn't share the letter's flag or rules, and may take another message's place. If it's dropped, the rest
  of the letter goes with it, unreported.
- A Content-Length protects nothing if the file ends inside it, or if it ends anywhere but before empty
  lines and then a From line, whole or torn, or the end of the file. A wrong one that happens to end in such
  a place joins the messages that it covers, which are kept and reported.
- A real message with no From field and no empty line above it is kept and reported for good, with the one
  before it. Dropping the mail between two messages can leave them so.
- The file's last message is judged like any other, even if no empty line ends it. So it may be dropped
  where a single run after the next delivery would have found both in doubt, and kept them.
- A message with a damaged or unusual first line may be taken for more of the message before it, and be
  dropped with that one, unreported. That happens if it begins with "From" and a tab, or with an unusual
  From line, such as "From root", that has no header or is joined to another line. It also happens if its
  From line is joined to a quoting `>` or, having no time, to a space in a subject.

**Time and memory**
- A million messages (3 GB) take under 10 seconds and about 300 MB. Memory also has to hold the largest
  message twice, or as much of the file as a wrong Content-Length field claims.
- A run can take minutes if thousands of wrong Content-Length fields all end inside one line, or one run of
  empty lines, that's megabytes long.
- A thousand `from` rules add about half to a run. Only `subject` rules take longer the more of them there
  are.

## What's proved
`stet prove` proves the following for the years 0 to 9999, relying on the standard library. The proofs begin
with the messages that the file was split into, and with the dates and rule matches that were found in them.

- **Protected mail is never dropped, even by a `drop` rule.** That's mail that has a flag or a plainly
  written star, matches a `keep` rule, is recent or is dated in the future.
- **Nor is mail in doubt.** A message with no receipt time, or one that fails the 720-hour test, is kept, and
  is reported unless it's a folder's own data. So is one with a line inside it that begins with "From " and
  has a field in the paragraph below. If a From line was found inside a header, or with no empty line above
  it and no From field below, both sides of it are kept.
- **The schedule is followed.** It covers just the days, weeks and months that you ask for. Of its mail that
  matches no `drop` rule, each keeps its earliest message, its earliest that isn't marked deleted, and its
  earliest that's neither that nor bulk. The first in the file wins a tie. What a month will keep isn't
  dropped sooner for its day or week.
- **The rest is dropped,** for the first `drop` rule that it matches, or else by the schedule. This leaves out
  mail that has Gmail labels or is reported as kept.
- **New rules and nightly runs cost you nothing else.** A new `keep` rule costs no message. A new `drop` rule,
  or a first rules file, costs only mail that a new `drop` rule matches. With the same options and rules,
  pruning every night loses nothing that one run on the last night would keep. All this supposes that each
  run finds the same messages, with the same times, flags, marks, doubts and matches for the old rules.
- **A dry run changes no file,** and lists just the messages that a real run would drop, in order, each with
  its number and reason. Neither kind of run lists or changes anything until your rules are accepted.
- **A real run copies the bytes of each kept message, once and in order, and nothing else.** It swaps at most
  once, after the copy is synced, both locks are taken and a last look has found the archive's identity,
  size and times unchanged.
- **A run changes no file but the archive, its hidden copy and its own dot-lock,** although package.stet
  allows any file. It doesn't remove that lock before the swap, and goes on to release it whether it succeeds
  or fails.

## What's only tested
`stet test --scripts` tests the rest. The tests of whole runs are in src/main.tests, src/end_to_end/ and test/.

- Splitting the file into messages is only tested. That includes Content-Length, unusual From lines, what's
  above each From line, that the last message ends with the file, and that ordinary mail raises no doubt.
- Tests check how dates are read, how placeholders and folder data are told, and that a From line's time
  stands if it passes the 720-hour test.
- Tests check how your rules are read, what they match, that a rule for one address matches no other, the
  warnings for unmatched rules, and the time that rules take.
- Tests check that a star is found among encoded Gmail labels, and that other labels keep nothing.
- Tests check that nightly runs cost nothing where dropping a message changes what's above the next one,
  that they otherwise keep no more than one run would, and that a second run drops nothing.
- Tests check the wording, times, senders, subjects and totals in a report.
- Tests check that a kill, a power cut or a failing disk leaves the old archive or the pruned one, and that
  releasing the dot-lock removes it.
- Tests check that nothing is lost to two runs at once, to mail that's delivered or flagged during a run, or
  to a delivery under the dot-lock. That includes the last look noticing a change, and the fcntl lock being
  on the archive until the swap is done.
