// prune-mail ARCHIVE --days N --weeks N --months N [--recent N]
import cli
import io
import ./archive { Archive }
import ./report
import ./retention
import ./schedule { Policy, Schedule }

// Prunes an mbox. It keeps all recent mail, then the earliest message of each day, week and month.
// Flagged messages, and those with no receipt time, are always kept.
data Options {
  archive: cli.File,  // the mbox file
  recent: u32 = 30,   // keep everything from today and the N days before it
  days: u32,          // then keep one message a day for N days
  weeks: u32,         // then one a week for N weeks
  months: u32,        // then one a month for N months
}

Options is cli.Cli { archive as "ARCHIVE" }

fn Options.policy(self) -> Policy {
  Policy { recent_days: @recent, days: @days, weeks: @weeks, months: @months }
}

fn prune(path: Path, policy: Policy) {
  archive = Archive.read(path)
  mails = archive.entries.map(entry => entry.summary.mail)
  verdicts = retention.judge(mails, Schedule(policy, Clock.now()))

  for line in report.warnings(archive.entries) { io.print_error(line) }
  io.with_stdout(add => for line in report.dropped(archive.entries, verdicts) { add("{line}\n") })
  io.print_error(report.totals(verdicts))
}

fn main() -> u8 {
  options = cli.read<Options>("prune-mail") catch e { return cli.report(e) }
  prune(options.archive.path(), options.policy()) catch e { return io.report(1, "prune-mail: {e}") }
  0
}
