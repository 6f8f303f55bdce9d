// prune-mail ARCHIVE --days N --weeks N --months N [--recent N] [--rules FILE] [--dry-run]
import cli
import io
import ./archive { Archive }
import ./locks { DotLocked, InUse }
import ./report
import ./retention
import ./rules { BadLine }
import ./schedule { Policy, Schedule }

// Prunes an mbox. It keeps all recent mail, then the earliest message of each day, week and month.
// Flagged messages, and those with no receipt time, are always kept.
data Options {
  archive: cli.File,  // the mbox file
  recent: u32 = 30,   // keep everything from today and the N days before it
  days: u32,          // then keep one message a day for N days
  weeks: u32,         // then one a week for N weeks
  months: u32,        // then one a month for N months
  rules: cli.File?,   // a file of rules for what to keep, what's only bulk mail and what to drop
  dry_run: Bool,      // list what would be dropped, and change nothing
}

Options is cli.Cli {
  archive as "ARCHIVE", rules as "--rules FILE", dry_run as "-n --dry-run"
}

fn Options.policy(self) -> Policy {
  Policy { recent_days: @recent, days: @days, weeks: @weeks, months: @months }
}

fn prune(path: Path, rules_file: Path?, policy: Policy, is_dry_run: Bool) {
  // A dry run changes no file.
  claim if is_dry_run { Archive.replace never called }
  claim never uses files except [files.read, Archive.replace]

  // The archive isn't even read until all the rules have been, and those are the ones that count.
  claim before Archive.read(_, user_rules) {
    if rules_file is some(given) {
      last rules.read_file(file) returned parsed and file == given and user_rules == parsed
    } else {
      user_rules.is_empty()
    }
  }

  // Either kind of run judges the archive that it was given, once, by the policy and the clock.
  claim before retention.judge(mails, schedule) {
    retention.judge never called
      and (any Archive.read(from, _) returned archive {
        from == path and mails == archive.entries.map(entry => entry.summary.mail)
      })
      and (last Clock.now returned now and schedule == Schedule.new(policy, now))
  }

  // A real run acts on those verdicts, and a dry run prints them.
  claim before Archive.replace(archive, verdicts) {
    (every Archive.read(_, _) returned as_read { identical(archive, as_read) })
      and (last retention.judge(_, _) returned judged and verdicts == judged)
  }

  claim before report.print(lines) {
    report.print never called
      and last retention.judge(_, _) returned verdicts
      and report.lists_dropped(lines, verdicts)
  }

  // The user is warned about the whole archive.
  claim if succeeds {
    any report.warn(entries) returned _ {
      every Archive.read(_, _) returned archive { entries == archive.entries }
    }
  }

  claim never uses Stdout except [report.print]
  claim if succeeds {
    if is_dry_run { report.print returned _ } else { Archive.replace returned _ }
  }

  user_rules = if rules_file is some(file) { rules.read_file(file) } else { [] }
  archive = Archive.read(path, user_rules)
  mails = archive.entries.map(entry => entry.summary.mail)
  verdicts = retention.judge(mails, Schedule(policy, Clock.now()))

  report.warn(archive.entries)
  report.warn_unmatched(archive.unmatched_rules)
  if is_dry_run {
    report.print(report.dropped(archive.entries, verdicts))
  } else {
    archive.replace(verdicts)
  }

  io.print_error(report.totals(verdicts, is_dry_run))
}

fn main() -> u8 {
  // Each option reaches the run as it was given, and only a run that finished exits with 0.
  claim before prune(path, rules_file, policy, is_dry_run) {
    prune never called and any cli.read<Options>(_, _, _, _, _) returned options {
      path == options.archive.path()
        and rules_file == options.rules?.path()
        and is_dry_run == options.dry_run
        and policy.recent_days == options.recent
        and policy.days == options.days
        and policy.weeks == options.weeks
        and policy.months == options.months
    }
  }

  claim if result == 0 { prune never failed }
  claim never uses files except [prune]

  options = cli.read<Options>("prune-mail") catch e { return cli.report(e) }

  // Only the last would be read, and mail that the others keep would be dropped.
  if Env.args().count(argument => argument.cut('=').0 == "--rules") > 1 {
    return cli.report(cli.invalid("prune-mail", "--rules was given twice"))
  }

  prune(options.archive.path(), options.rules?.path(), options.policy(), options.dry_run) catch e {
    return match e {
      BadLine(bad) =>
        io.report(2, "prune-mail: {bad.file}: line {bad.line_number}: {bad.mistake.text}")
      InUse(_) => io.report(3, "prune-mail: the archive is in use, so it wasn't pruned. Try again")
      DotLocked(held) => io.report(
        3,
        "prune-mail: the archive is in use, so it wasn't pruned. Try again once {held.lock} is gone",
      )
      else => io.report(1, "prune-mail: {e}")
    }
  }

  0
}
