# Reviews

## 2027-01-07, after `drop` rules (bde5562)
Two bugs, both on uncommon input, and neither in `drop` rules themselves.

### What was tried
All of it was on the built program.
- 1,200 random archives and rules files against a separate model, with mail at each tier's edges, ties,
  offsets, flags, deletion marks and CR LF. The listings, the warnings for unmatched rules and the pruned
  bytes all agreed, and a second run dropped nothing.
- About 80 odd addresses, subjects in 30 charsets, folded fields, odd From lines and odd rules files.
- Text that looks like a From line, a message inside another, the same mail twice, a file cut short, and
  mail appended at each byte of a torn From line.
- Links, pipes, odd file names, the owner and mode, and the largest counts. 400 runs that were killed, ran
  beside another, or had the archive replaced, rewritten or appended to under the dot-lock lost nothing.
- A million messages (3 GB) took 4.5 s and 290 MB, 7 s with a thousand `from` rules, and 22 s with a
  thousand `subject` rules. Huge fields and a 500 MB message were fine.

### Bugs
Each is a real run with `--days 0 --weeks 0 --months 1200`, on an archive that begins with this message
and an empty line:

    From ann@example.com Fri May  1 08:00:00 2020
    Subject: Lunch

    Hello

**1. A message can be cut in two, and one part dropped, even if it's flagged.** Add:

    From bob@example.com Sat May  2 08:00:00 2020
    Subject: Contract
    X-Status: F

    The log says:
    From bob@example.com Sat May  2 07:00:00 2020
    Status: delivered

    So we agree on 500 a month.

- Right: nothing is dropped, and Contract is reported. NOTES.md says that a message with an unquoted From
  line inside it, and a field in the paragraph below, is kept and reported. Its exception is a whole
  pasted message, and this is two lines of a log. With `Result:` for `Status:`, it's all kept.
- Seen: `kept 2 messages and dropped 1`, exit 0 and no warning. The flagged message now ends at "The log
  says:". NOTES.md does let `Status` make a header, so two of its rules meet here, and rule 1 is broken.
- If the log's line says `Fri May  1 07:00:00 2020`, and Contract arrived in June, the log's line takes
  May's place, and Lunch is dropped.
- Prose does it too. Take an unflagged message of May 2 whose body has `From London, 10:00 on 5 May 2020`
  and then `To: Leeds`. Its header and the text above that line are dropped. The rest stays for good, as
  a message from `London,` with no receipt time.

**2. A rules file whose lines end in CR alone is silently ignored if it begins with a comment.** Add a
message whose From line is `From s@bank.example Sat May  2 08:00:00 2020`, with a subject, and give
`--rules` the file from `printf '# My rules\rkeep from @bank.example\r'`.

- Right: the bank's message is kept, or the file is refused with 2, as it is when those two lines are the
  other way round. A rule that does nothing is meant to get a warning.
- Seen: `kept 1 message and dropped 1`, exit 0 and no warning. The bank's message is gone.

### For the owner to decide
Each of these was seen. They follow README.md or NOTES.md, or neither rules them out.
- **A `drop` rule spares recent mail**, as it does flagged, `keep` and undated mail. Yesterday's login code
  stays, with no word of why. This is the open question in NOTES.md.
- **A `drop` rule can take mail that it doesn't match, even flagged mail,** through the known limits. A
  newsletter that's pasted unquoted into a flagged letter takes the rest of the letter with it. A flagged
  message that begins with "From" and a tab, or is joined to a quoting `>`, goes with a newsletter before
  it. The schedule does the same to those that begin with a headerless `From root`, or are joined undated
  to a subject.
- **A starred message loses its whole body** if a second, unquoted From line follows its X-Mozilla-Status
  field, inside its header. Only the lines above that are kept.
- **Part of a Gmail label with commas matches alone.** `drop label Spam` drops mail that's labeled
  `"Ham, Spam, Eggs"`. README.md says only that such a label can't be matched whole.
- **A `keep` rule can miss mail that a reader would say it matches,** with no warning if it matches other
  mail. `keep from s@bank.example` misses `I <3 Bank <s@bank.example>` and `Bank s@bank.example`. A subject
  that's folded with several spaces keeps them all, so a phrase across the fold isn't found.
- **A star in another language** (`Markiert`) doesn't keep a message. Gmail's `Trash` label isn't a
  deletion mark, so trashed mail can be all that a month keeps.
- **Some ordinary mail is kept and reported for good, in spite of a `drop` rule,** as one that may hold a
  second message. A subject of `Sale From 10:00 on 1 May 2020` does that, and so does a dated Received
  field that begins with a capital `From`.
- **A first message that carries Dovecot's X-IMAPbase field** is dropped like any other, and the folder's
  data in that field goes with it.
- **A repeated count silently takes the last value.** `--months 1200 --months 0` drops all old mail, while
  a repeated `--rules` is refused.
- **Wrong Content-Length fields can be slow without a long line.** 300,000 messages (300 MB) that each
  claimed 50 MB took 24 s. No real archive is likely to be like that.

## 2027-01-07, a second look at the same code (981d980)
Two more bugs, both on uncommon input. The code hasn't changed since the review above, so its two stand.

### What was tried
All of it was on the built program, in places that the review above doesn't name.
- 2,000 random archives in mutt's style, with unquoted bodies, seven ways to write Content-Length, CR LF,
  and bodies of up to 1 MB. With no empty line between messages, or one, the pruned bytes were always
  right. Two empty lines led to bug 1.
- 658 runs with a fault injected into one system call each. Every error and kill left the old
  archive or the pruned one, whole.
- 1,600 deliveries during a run, with four ways of locking. The 400 that took the real file's dot-lock
  first all arrived. For the others, see below.
- 67 forms of From line, with zones, leap seconds and the years 0 and 9999. Encoded and folded labels,
  other readers' flags, and about 35 more malformed addresses.
- Misspelled options, rules from a pipe or in UTF-16, closed and full outputs, a limit on file size, very
  long names, and links in the place of the lock or the hidden copy.
- A million undated or headerless messages, absurd Content-Length values, 100,000 rules, and fields of
  300,000 brackets. Each took under 2 s.

### Bugs
Each is a real run with `--days 0 --weeks 0 --months 1200`, on an archive that begins with the Lunch
message above and an empty line.

**1. A flagged message loses its end, in spite of a correct Content-Length, because of what follows it.**
Add this, and then two empty lines. The 108 bytes are exactly the body.

    From bob@example.com Sat May  2 08:00:00 2020
    Subject: Contract
    X-Status: F
    Content-Length: 108

    See below.

    From eve@example.com Sun May  3 08:00:00 2020
    Subject: Offer

    400 a month?

    So we agree on 500.

- Right: nothing is dropped, and Contract is reported, as happens with one empty line after it. NOTES.md
  says that a pasted message isn't one of its own if it's "inside a Content-Length", and rule 1 keeps
  flagged mail.
- Seen: `kept 2 messages and dropped 1`, exit 0 and no warning. Contract now ends at "See below.", and its
  Content-Length points past its end.
- Joining two archives with `(cat a; echo; cat b)` leaves such a line.
- An interrupted delivery of the next message does it too. After one empty line, end the file with
  `From cy@example.com Mon Ju`. Contract is complete, and is cut all the same. That happened at 29 of the
  43 places where that From line can be torn.

**2. A rule for the address `""@example.com` matches everyone at that domain.** Add:

    From - Sat May  2 08:00:00 2020
    From: Prize <""@example.com>
    Subject: Prize

    Hello

A dry run lists its sender as `""@example.com`. Copy that into a rule, `drop from ""@example.com`.

- Right: only Prize is dropped, or the line is refused with 2. The rule names one address, and README.md
  gives a whole domain only to `@domain`. Rule 11 says that a `drop` rule costs no other mail. NOTES.md
  does say that quotation marks don't count, but not that they turn an address into a domain.
- Seen: `kept 0 messages and dropped 2`, and exit 0. Ann's Lunch is gone, and the archive is empty. A dry
  run does list it, as `dropped by line 1`.

### For the owner to decide
Each of these was seen. They follow README.md or NOTES.md, or neither rules them out.
- **A converted archive can shrink to one message, with no warning.** Python's `mailbox` puts the time of
  the conversion on each From line that it adds. 120 messages whose Date and Received fields span ten
  years were written so, and with that time moved back out of the recent window, 119 were dropped.
  README.md's limits don't mention this.
- **A delivery that opens the archive before it locks it can be lost, and both programs report success.**
  Python's `mailbox` works that way, as does a program that uses only fcntl. Aimed at the swap, 79 and 81
  of 200 deliveries were lost. At random times in a small run, each lost 1 of 200. README.md says which
  deliveries are safe, but not that the others can vanish.
- **So can one that takes the dot-lock first, if it knows the archive by a symbolic link** and locks that
  name. Aimed at the swap, 53 of 200 were lost. README.md names the real file's lock, but rule 7 doesn't.
- **A read that wrongly reports the end of the file costs all the mail after it,** flagged or not, with
  exit 0, although the file's size shows that there's more. This was injected, and would take a faulty
  file system. README.md has "that the last one ends with the file" as only tested.
- **A sender can get past a `drop` rule and the schedule for good,** unreported, by writing `X-Status: F`
  or `X-IMAP: yes`. `X-Status: Forwarded` counts as a flag too.
- **A flag is missed if the From line ends in LF and the header's lines end in CR alone.** The message is
  dropped with no warning.
- **A From line that says `GMT` or `UTC` has no receipt time,** though that zone is in no doubt. Such mail
  is kept and reported every night.
