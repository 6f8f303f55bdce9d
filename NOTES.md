# Notes

## Rules that must always hold
1. A message that I flagged, that matches a `keep` rule or that's recent is never dropped, whatever my
   `drop` rules say. Nor is one with no receipt time, which I'm told about, or any part of one whose start
   or end is found to be in doubt.
2. Of its messages that match no `drop` rule, each day, week and month that I asked to keep still has
   the earliest, the earliest that isn't marked deleted, and the earliest that's neither bulk nor marked
   deleted. The first in the file wins a tie. The rest are dropped, and so are those that match, unless
   rule 1 keeps them.
3. With the same options and rules, pruning every night costs me no message that pruning once, on the last
   night, would have kept. The exception is the file's last message, if only a later delivery would have
   put it in doubt. It's judged like any other, even if no empty line ends it.
4. The messages that are kept stay in their order, byte for byte.
5. A dry run changes nothing, and lists just what a real run would drop, each with its rule.
6. Whatever fails, I have the whole old archive or the whole pruned one.
7. Mail that's delivered or flagged while the pruned copy is being made isn't lost. Nor is mail
   from a program that takes the real file's dot-lock before it opens the archive, whenever it arrives.
8. A run changes no file but the archive, its copies and its own dot-lock. Only a kill or a failing
   disk leaves that lock behind.
9. Adding a `keep` rule never costs me a message. Adding a `drop` rule, or giving a rules file where I had
   none, costs me only messages that a new `drop` rule matches.
10. If the rules file can't be read or has a bad line, nothing is listed or changed.
11. A `drop` rule for one address never costs me mail from another, unless the two are the same once bytes
    that aren't UTF-8 are read as U+FFFD.

## Other rules

### The schedule
- The weekly and the monthly tier usually begin partway through a week or a month. That part counts
  as the first of the N.
- A week that spans two months also keeps what the new month will keep, or a nightly run would drop it
  before the monthly tier could. With `--months 0` it keeps only its own.
- A flag or a `keep` rule doesn't change whether a message competes, so neither ever changes what happens
  to another message. One that matches a `drop` rule doesn't compete even if it's kept.
- Dovecot's or Alpine's folder data, which has an X-IMAP field, is kept wherever it is in the file, in spite
  of any `drop` rule. It takes no message's place, and isn't reported as having no time.

### Flags and deletion marks
- A message is flagged if X-Status has an F, X-Mozilla-Status has Thunderbird's star, X-Evolution's
  number has bit 0x8, or X-Gmail-Labels has `Starred`.
- It's marked deleted if X-Status has a D, X-Mozilla-Status has bit 0x8, or X-Evolution's number has bit
  0x2. The mark never drops a message that's flagged, matches a `keep` rule, is recent or is the earliest of
  all. Deleting a message after its rivals were dropped doesn't bring them back.
- If one of those fields is repeated, any of them counts.
- X-Evolution's number is in hexadecimal, and comes after the last dash that's before any semicolon.

### Receipt times
- The receipt time is never taken from the Date or Received field, which a sender can write. So an archive
  whose From lines have no dates is kept whole.
- A From line's date is in UTC unless it has a numeric offset. It may say `GMT` or `UTC`, in capitals,
  before or after the year, and missing seconds are zero. One that can't be read, as with another zone
  name such as PST, is no receipt time. Nor is a placeholder: any date before 1971, or git's.
- For the 720-hour test, the header's date is the one after the last semicolon of its first Received field,
  or with no Received field, its first Date field's. It's in UTC if it has no zone or an unknown one.

### Where a message starts and ends
- The file's first line may be an unusual From line, if it has just one word after "From", as `From root`
  does, or has a header below it. That message has no receipt time. Any other such file isn't an mbox.
- A message after the first that has no header is kept and reported, and takes no other's place. It may
  be the end of the message before it, so that one is kept too, and reported unless it's flagged or matches
  a `keep` rule. A header needs a Date, From, Message-ID, Received, Return-Path, Status, Subject or To
  field, or one that begins with `X-`.
- A From line with no empty line just above it starts a message only if it's outside any header, and the
  header below it has a From field. Otherwise it's as if it had no header. A line of spaces isn't empty,
  and the header of a second message that one may hold counts as a header.
- A message that has an unquoted From line inside it, with a field anywhere in the paragraph below, is
  kept and reported. It may be two messages that couldn't be told apart. A From line of the usual kinds
  counts even at the end of another line, as after an interrupted delivery, or among lines that end in CR
  alone. A web address isn't a field. Nothing else counts, since ordinary mail would then be kept for good.
- All that a correct Content-Length covers is one message. If the field is repeated, the last one counts.

### The user's rules
- A rules file is in UTF-8, comments and all, and its lines end in LF or CR LF. A line is bad if it has a CR
  with anything but white space after it, even in a comment.
- A rules file that can't be read stops the run with 1. Giving `--rules` twice stops it with 2.
- A tab inside a `from`, `to` or `has` value is as bad as a space. A subject is matched once it's decoded,
  with its tabs as spaces, so a `subject` value with a tab inside it matches nothing.
- Characters other than ASCII letters match exactly. If a field is repeated, any of them counts. The body,
  display names and comments never do.
- A message that matches `keep` and `bulk` rules is kept, and counts as bulk. `keep` overrides a deletion
  mark, and `drop` overrides `bulk`.
- A rule has matched if any message of the archive meets its test, even one that's kept anyway, is
  dropped, or matches an earlier rule too. One that hasn't is warned about, and the run goes on.
- A domain is what follows the last `@`. It can't be empty, begin with a dot or hold a quotation mark.
- Quotation marks in an address don't count for a match, so `"ann"@example.com` is `ann@example.com`.
  One after a backslash does. `""@example.com` is one address, since only a value that's written
  beginning with its one `@` covers a domain.
- Comments, and spaces around its dots and its `@`, aren't part of an address, and aren't listed.
- A malformed address is taken as it stands if it ends in `@` and a domain, and is otherwise ignored by
  rules and listings, as `root` is. So is everything from a `<` that has no `>`.
- Labels come from X-Gmail-Labels, and tags from X-Mozilla-Keys. A comma separates labels even inside
  quotation marks, and a label that's folded with a tab has a space there.

### Listings and warnings
- `-n` is short for `--dry-run`. Only the listing goes to standard output.
- The reason for a message that a `drop` rule takes is the first such rule in the file that matches, as in
  `dropped by line 4`, even if the schedule would have dropped it anyway.
- The sender that's shown is the From field's first address, or else the From line's sender.
- Each tab in a subject is shown as a space, and any other control character as U+FFFD.
- A message that matches a `keep` rule is still reported if it has no receipt time, may hold a second
  message or has no header. Mail that's kept in spite of a `drop` rule gets no warning for that.

### Replacing the archive
- If nothing is dropped, the archive isn't rewritten. If everything is, it's left as an empty file.
- The pruned archive keeps the original's permissions. A symbolic link to it is followed, and stays.
  Another hard link to it keeps the old archive.
- Any change to the archive during a real run stops the swap, even one to its permissions. So does another
  program that holds an fcntl lock on it or, on Linux, has it open for writing.
- On a disk that keeps times in whole seconds, a run waits two seconds before it reads, so that a change
  shows.
- A dry run, or one that drops nothing, ignores the dot-lock.
- A run's dot-lock is an empty file. If it can't be created or removed, the run exits with 1, though in
  the second case the archive may have been pruned.
- A kill or a failing disk may leave a hidden copy beside the archive. The next run that drops mail
  removes it.
- Ctrl-C, any other signal that ends a run and a power cut all count as a kill.
