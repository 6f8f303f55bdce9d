# Reviews

## 2027-01-07, after `drop` rules (bde5562)
Two bugs, both on uncommon input, and neither in `drop` rules themselves.

### What was tried
All of it was on the built program.
- 1,200 random archives and rules files against a separate model, with mail at each tier's edges, ties,
  offsets, flags, deletion marks and CR LF. The listings, the warnings for unmatched rules and the pruned
  bytes all agreed, and a second run dropped nothing.
- About 80 odd addresses, subjects in 30 charsets, folded fields, odd From lines and odd rules files.
- Text that looks like a From line, a message inside another, the same mail twice, a file cut short, and
  mail appended at each byte of a torn From line.
- Links, pipes, odd file names, the owner and mode, and the largest counts. 400 runs that were killed, ran
  beside another, or had the archive replaced, rewritten or appended to under the dot-lock lost nothing.
- A million messages (3 GB) took 4.5 s and 290 MB, 7 s with a thousand `from` rules, and 22 s with a
  thousand `subject` rules. Huge fields and a 500 MB message were fine.

### Bugs
Each is a real run with `--days 0 --weeks 0 --months 1200`, on an archive that begins with this message
and an empty line:

    From ann@example.com Fri May  1 08:00:00 2020
    Subject: Lunch

    Hello

**1. A message can be cut in two, and one part dropped, even if it's flagged.** Add:

    From bob@example.com Sat May  2 08:00:00 2020
    Subject: Contract
    X-Status: F

    The log says:
    From bob@example.com Sat May  2 07:00:00 2020
    Status: delivered

    So we agree on 500 a month.

- Right: nothing is dropped, and Contract is reported. NOTES.md says that a message with an unquoted From
  line inside it, and a field in the paragraph below, is kept and reported. Its exception is a whole
  pasted message, and this is two lines of a log. With `Result:` for `Status:`, it's all kept.
- Seen: `kept 2 messages and dropped 1`, exit 0 and no warning. The flagged message now ends at "The log
  says:". NOTES.md does let `Status` make a header, so two of its rules meet here, and rule 1 is broken.
- If the log's line says `Fri May  1 07:00:00 2020`, and Contract arrived in June, the log's line takes
  May's place, and Lunch is dropped.
- Prose does it too. Take an unflagged message of May 2 whose body has `From London, 10:00 on 5 May 2020`
  and then `To: Leeds`. Its header and the text above that line are dropped. The rest stays for good, as
  a message from `London,` with no receipt time.

**2. A rules file whose lines end in CR alone is silently ignored if it begins with a comment.** Add a
message whose From line is `From s@bank.example Sat May  2 08:00:00 2020`, with a subject, and give
`--rules` the file from `printf '# My rules\rkeep from @bank.example\r'`.

- Right: the bank's message is kept, or the file is refused with 2, as it is when those two lines are the
  other way round. A rule that does nothing is meant to get a warning.
- Seen: `kept 1 message and dropped 1`, exit 0 and no warning. The bank's message is gone.

### For the owner to decide
Each of these was seen. They follow README.md or NOTES.md, or neither rules them out.
- **A `drop` rule spares recent mail**, as it does flagged, `keep` and undated mail. Yesterday's login code
  stays, with no word of why. This is the open question in NOTES.md.
- **A `drop` rule can take mail that it doesn't match, even flagged mail,** through the known limits. A
  newsletter that's pasted unquoted into a flagged letter takes the rest of the letter with it. A flagged
  message that begins with "From" and a tab, or is joined to a quoting `>`, goes with a newsletter before
  it. The schedule does the same to those that begin with a headerless `From root`, or are joined undated
  to a subject.
- **A starred message loses its whole body** if a second, unquoted From line follows its X-Mozilla-Status
  field, inside its header. Only the lines above that are kept.
- **Part of a Gmail label with commas matches alone.** `drop label Spam` drops mail that's labeled
  `"Ham, Spam, Eggs"`. README.md says only that such a label can't be matched whole.
- **A `keep` rule can miss mail that a reader would say it matches,** with no warning if it matches other
  mail. `keep from s@bank.example` misses `I <3 Bank <s@bank.example>` and `Bank s@bank.example`. A subject
  that's folded with several spaces keeps them all, so a phrase across the fold isn't found.
- **A star in another language** (`Markiert`) doesn't keep a message. Gmail's `Trash` label isn't a
  deletion mark, so trashed mail can be all that a month keeps.
- **Some ordinary mail is kept and reported for good, in spite of a `drop` rule,** as one that may hold a
  second message. A subject of `Sale From 10:00 on 1 May 2020` does that, and so does a dated Received
  field that begins with a capital `From`.
- **A first message that carries Dovecot's X-IMAPbase field** is dropped like any other, and the folder's
  data in that field goes with it.
- **A repeated count silently takes the last value.** `--months 1200 --months 0` drops all old mail, while
  a repeated `--rules` is refused.
- **Wrong Content-Length fields can be slow without a long line.** 300,000 messages (300 MB) that each
  claimed 50 MB took 24 s. No real archive is likely to be like that.
