// prune-mail ARCHIVE --days N --weeks N --months N [--recent N] [--dry-run]
import cli
import io
import ./archive { Archive, InUse }
import ./report
import ./retention
import ./schedule { Policy, Schedule }

// Prunes an mbox. It keeps all recent mail, then the earliest message of each day, week and month.
// Flagged messages, and those with no receipt time, are always kept.
data Options {
  archive: cli.File,  // the mbox file
  recent: u32 = 30,   // keep everything from today and the N days before it
  days: u32,          // then keep one message a day for N days
  weeks: u32,         // then one a week for N weeks
  months: u32,        // then one a month for N months
  dry_run: Bool,      // list what would be dropped, and change nothing
}

Options is cli.Cli { archive as "ARCHIVE", dry_run as "-n --dry-run" }

fn Options.policy(self) -> Policy {
  Policy { recent_days: @recent, days: @days, weeks: @weeks, months: @months }
}

fn prune(path: Path, policy: Policy, is_dry_run: Bool) {
  // A dry run changes no file.
  claim if is_dry_run { Archive.replace never called }
  claim never uses files except [files.read, Archive.replace]

  archive = Archive.read(path)
  mails = archive.entries.map(entry => entry.summary.mail)
  verdicts = retention.judge(mails, Schedule(policy, Clock.now()))

  for line in report.warnings(archive.entries) { io.print_error(line) }
  if is_dry_run {
    io.with_stdout(add => for line in report.dropped(archive.entries, verdicts) { add("{line}\n") })
  } else {
    archive.replace(verdicts)
  }

  io.print_error(report.totals(verdicts, is_dry_run))
}

fn main() -> u8 {
  options = cli.read<Options>("prune-mail") catch e { return cli.report(e) }
  prune(options.archive.path(), options.policy(), options.dry_run) catch e {
    return match e {
      InUse(_) => io.report(3, "prune-mail: the archive is in use, so it wasn't pruned. Try again")
      else => io.report(1, "prune-mail: {e}")
    }
  }

  0
}
