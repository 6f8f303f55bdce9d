// Lists the archive's messages, each with its place in the file.
import io
import ./matching { Matcher }
import ./message { Summary }
import ./splitting { Splitter }

// A message, and its place in the file. That runs from its From line up to the next one.
pub data Entry { start: Size, end: Size, summary: Summary }

// Whether the first entry starts the file, and each of the others starts where the last one ends.
pub spec fn leaves_no_gap(entries: [Entry]) -> Bool {
  every index, entry in entries {
    entry.start == if index == 0 { 0 } else { entries[index - 1].end }
  }
}

// Whether both sides are protected, wherever the reader may have cut a message in two.
pub spec fn cuts_no_message(entries: [Entry]) -> Bool {
  every index in 1..entries.size {
    if entries[index].summary.doubt == :may_be_fragment {
      entries[index - 1].summary.mail.is_protected and entries[index].summary.mail.is_protected
    }
  }
}

// Whether an entry has this summary, or differs from it only by being kept and reported.
spec fn stands_for(entry: Entry, summary: Summary) -> Bool {
  entry.summary.mail.received_at == summary.mail.received_at
    and entry.summary.mail.is_deleted == summary.mail.is_deleted
    and entry.summary.mail.is_bulk == summary.mail.is_bulk
    and entry.summary.mail.drop_line == summary.mail.drop_line
    and (entry.summary == summary
      or (entry.summary.mail.is_protected and entry.summary.doubt is not none))
}

// Only one message is in memory at a time.
pub fn read_entries(file: io.File, edit matcher: Matcher) -> List<Entry> {
  claim if succeeds { leaves_no_gap(result) and cuts_no_message(result) }

  // The reader gets to the end of the file, since the copy would lack whatever it hadn't reached.
  claim if succeeds { last Splitter.next returned none }

  // Each message that it gives is summarized once, and the entries follow those summaries.
  claim before message.summarize(given, above, used) {
    last Splitter.next returned some(next)
      and given == next.message
      and above == next.above
      and used.rules == (old matcher).rules
  }

  claim if succeeds { Splitter.next.calls.size == result.size + 1 }
  claim if succeeds {
    result.size == message.summarize.calls.size and every index, call in message.summarize.calls {
      call.result is some(summary) and stands_for(result[index], summary)
    }
  }

  var splitter = Splitter(file), start: Size = 0, entries = List<Entry>()
  while splitter.next() is some(next) {
    invariant leaves_no_gap(entries) and start == (entries.last()?.end else 0)

    summary = message.summarize(next.message, next.above, edit matcher)
    if edit entries.last() is some(previous) { previous.summary.allow_for(summary) }
    entries.push(Entry { start, end: next.end, summary })
    start = next.end
  }

  entries
}
