import time
import ./helpers { at }
import ./schedule { Policy }

// On this night, the tiers begin on January 5, December 31, December 14 and November 1.
const tonight = "2027-01-07 03:00:00"
const usual = Policy { recent_days: 2, days: 5, weeks: 3, months: 2 }

fn judge_times(times: [Str], policy: Policy = usual) -> List<Verdict> {
  judge(times.map(text => Mail { received_at: at(text) }), Schedule(policy, at(tonight)))
}

test "each tier keeps its earliest message, wherever that is in the file" {
  expect judge_times([]).is_empty()
  expect judge_times(["2027-01-05 10:00:00", "2027-01-05 09:00:00"]) == [:keep, :keep]
  expect judge_times(["2027-01-04 10:00:00", "2027-01-04 09:00:00"]) == [:drop(:daily), :keep]
  expect judge_times(["2026-12-20 23:59:59", "2026-12-14 00:00:00", "2026-12-21 00:00:00"])
    == [:drop(:weekly), :keep, :keep]
  expect judge_times(["2026-11-30 10:00:00", "2026-11-02 09:00:00", "2026-10-31 09:00:00"])
    == [:drop(:monthly), :keep, :drop(:expired)]
}

test "a tie in receipt time goes to the first in the file" {
  tied = each("2027-01-04 10:00:00", "2026-12-15 10:00:00", "2026-11-15 10:00:00")
  expect judge_times([tied, tied, tied]) is [:keep, :drop(_), :drop(_)]
}

test "a week that spans two months keeps the new month's earliest message too" {
  times = ["2026-11-30 09:00:00", "2026-12-02 09:00:00", "2026-12-03 09:00:00"]
  expect judge_times(times, Policy { ..usual, weeks: 9 }) == [:keep, :keep, :drop(:weekly)]
  expect judge_times(times, Policy { ..usual, weeks: 1_000_000 }) == [:keep, :keep, :drop(:weekly)]
  expect judge_times(times, Policy { ..usual, weeks: 9, months: 0 })
    == [:keep, :drop(:weekly), :drop(:weekly)]
}

test "a protected message is kept, and competes like any other" {
  mails = [
    Mail { received_at: at("2027-01-03 08:00:00"), is_protected: true },
    Mail { received_at: at("2027-01-03 09:00:00") },
    Mail { received_at: at("2027-01-04 08:00:00") },
    Mail { received_at: at("2027-01-04 09:00:00"), is_protected: true },
    Mail { received_at: at("1999-01-01 00:00:00"), is_protected: true },
    Mail { received_at: none },
  ]

  expect judge(mails, Schedule(usual, at(tonight)))
    == [:keep, :drop(:daily), :keep, :keep, :keep, :keep]
}

test "a day keeps its earliest, its earliest undeleted and its earliest that isn't bulk either" {
  mails = [
    Mail { received_at: at("2027-01-03 01:00:00"), is_deleted: true },
    Mail { received_at: at("2027-01-03 02:00:00"), is_bulk: true },
    Mail { received_at: at("2027-01-03 03:00:00"), is_bulk: true },
    Mail { received_at: at("2027-01-03 04:00:00"), is_bulk: true, is_protected: true },
    Mail { received_at: at("2027-01-03 05:00:00"), is_deleted: true },
    Mail { received_at: at("2027-01-03 09:00:00") },
    Mail { received_at: at("2027-01-03 09:00:00") },
  ]

  expect judge(mails, Schedule(usual, at(tonight)))
    == [:keep, :keep, :drop(:daily), :keep, :drop(:daily), :keep, :drop(:daily)]
}

test "a message that matches a drop rule goes by its line, and its period chooses another" {
  (day, reason) = each(
    ("2027-01-03", Reason.daily),
    ("2026-12-15", Reason.weekly),
    ("2026-11-15", Reason.monthly),
  )
  junk = Mail { received_at: at("{day} 01:00:00"), is_bulk: each(false, true), drop_line: 3 }
  letter = Mail { received_at: at("{day} {each("01", "09")}:00:00") }
  schedule = Schedule(usual, at(tonight))

  expect judge([junk], schedule) == [:drop(:line(3))]
  expect judge([junk, letter, letter, junk], schedule)
    == [:drop(:line(3)), :keep, :drop(reason), :drop(:line(3))]
}

test "a drop rule spares protected, recent and undated mail, which still takes no other's place" {
  mails = [
    Mail { received_at: at("2027-01-03 08:00:00"), is_protected: true, drop_line: 1 },
    Mail { received_at: at("2027-01-03 09:00:00") },
    Mail { received_at: at("2027-01-04 23:59:59"), drop_line: 2 },
    Mail { received_at: at("2027-01-05 00:00:00"), drop_line: 3 },
    Mail { received_at: at("9999-12-31 00:00:00"), drop_line: 4 },
    Mail { received_at: none, drop_line: 5 },
    Mail { received_at: at("1999-01-01 00:00:00"), drop_line: 6 },
  ]

  expect judge(mails, Schedule(usual, at(tonight)))
    == [:keep, :keep, :drop(:line(2)), :keep, :keep, :keep, :drop(:line(6))]
}

type Few = u32 where it <= 4
data SmallPolicy { recent_days: Few, days: Few, weeks: Few, months: Few }

fn SmallPolicy.policy(self) -> Policy {
  Policy { recent_days: @recent_days, days: @days, weeks: @weeks, months: @months }
}

// Only two times of day are used, so that ties are common.
type HalfDays = Int where -4 <= it <= 300

// Only lines 3 and 4 are `drop` rules, so that most messages compete.
data Sample { age: HalfDays?, is_protected: Bool, is_deleted: Bool, is_bulk: Bool, line: Few }

fn Sample.mail(self) -> Mail {
  received_at = @age.map(age => at(tonight) - 12h * age)
  Mail {
    received_at,
    is_protected: @is_protected,
    is_deleted: @is_deleted,
    is_bulk: @is_bulk,
    drop_line: if @line >= 3 { Size(@line) } else { none },
  }
}

fn survivors(mails: [Mail], policy: Policy, now: Moment) -> List<Mail> {
  var kept = List<Mail>()
  for index, verdict in judge(mails, Schedule(policy, now)) {
    if verdict == :keep { kept.push(mails[index]) }
  }

  kept
}

test "pruning every night keeps what pruning once on the last night would" (
  samples: List<Sample>,
  small: SmallPolicy,
) {
  mails = samples.map(sample => sample.mail())
  var nightly = copy mails
  for nights_ago in reverse 0..=150 {
    nightly = survivors(nightly, small.policy(), at(tonight) - 24h * nights_ago)
  }

  expect nightly == survivors(mails, small.policy(), at(tonight))
}

// Names the day, the week or the month of a moment, by the library's calendar.
fn label(moment: Moment, reason: Reason) -> Text {
  date = time.date(moment)
  match reason {
    :daily | :expired | :line(_) => "{date}"
    :weekly => "{date.iso_week()}"
    :monthly => "{date.year_month()}"
  }
}

// Walks back a day at a time, using up the days, then the weeks, and then the months. Returns the
// reason for each day that it passes, which is none for a recent one.
fn model_calendar(policy: Policy, now: Moment) -> Map<Text, Reason?> {
  var reasons = Map<Text, Reason?>(), day = now + 24h * 3
  while day >= now - 24h * Int(policy.recent_days) {
    reasons[label(day, :daily)] = none
    day -= 24h
  }

  for (reason, count) in [
    (Reason.daily, policy.days),
    (Reason.weekly, policy.weeks),
    (Reason.monthly, policy.months),
  ] {
    for _ in 0..count {
      period = label(day, reason)
      while label(day, reason) == period {
        reasons[label(day, :daily)] = reason
        day -= 24h
      }
    }
  }

  reasons
}

// Lines up the period's messages, and picks the three that it keeps.
fn model_wins(mails: [Mail], index: Int, moment: Moment, reason: Reason) -> Bool {
  period = label(moment, reason)
  var queue = List<(Moment, Int)>()
  for other, mail in mails {
    if mail.drop_line is not none { continue }
    rival = mail.received_at else continue
    if label(rival, reason) == period { queue.push((rival, other)) }
  }

  order = queue.sorted().map(entry => entry.1)
  order.first() == index
    or order.first_where(other => not mails[other].is_deleted) == index
    or order.first_where(other => not (mails[other].is_bulk or mails[other].is_deleted)) == index
}

fn model_verdict(mails: [Mail], index: Int, calendar: Map<Text, Reason?>, months: u32) -> Verdict {
  if mails[index].is_protected { return :keep }
  moment = mails[index].received_at else return :keep
  tier = calendar.get(label(moment, :daily)) else some(Reason.expired)
  reason = tier else return :keep
  if mails[index].drop_line is some(number) { return :drop(:line(number)) }
  if reason == :expired { return :drop(reason) }
  if model_wins(mails, index, moment, reason) { return :keep }
  if months > 0 and model_wins(mails, index, moment, :monthly) { :keep } else { :drop(reason) }
}

fn expect_model_agrees(mails: [Mail], policy: Policy, now: Moment) {
  calendar = model_calendar(policy, now)
  expect judge(mails, Schedule(policy, now))
    == List.filled_by(mails.size, index => model_verdict(mails, index, calendar, policy.months))
}

test "the verdicts agree with a slow model" (samples: List<Sample>, small: SmallPolicy) {
  expect_model_agrees(samples.map(sample => sample.mail()), small.policy(), at(tonight))
}

test "the verdicts agree with the model on two messages a day, for a month of nights" {
  (deleted_of_seven, bulk_of_five, junk_of_three) = (each(0, 1, 4, 6), each(0, 3), each(0, 2))
  mails = List.filled_by(200, age => {
    (is_deleted, is_bulk) = (age % 7 < deleted_of_seven, age % 5 < bulk_of_five)
    line: Few = if age % 3 < junk_of_three { 3 } else { 0 }
    Sample { age, is_protected: false, is_deleted, is_bulk, line }.mail()
  })

  expect_model_agrees(mails, usual, at(tonight) + 24h * each(0..31))
}

test "deletion marks and bulk cost no message that's kept without them, or after compacting" (
  samples: List<Sample>,
  small: SmallPolicy,
) {
  mails = samples.map(sample => sample.mail())
  kept = survivors(mails, small.policy(), at(tonight))

  compacted = mails.filter(mail => not mail.is_deleted)
  expect kept.filter(mail => not mail.is_deleted)
    == survivors(compacted, small.policy(), at(tonight))

  schedule = Schedule(small.policy(), at(tonight))
  verdicts = judge(mails, schedule)
  plain = mails.map(mail => Mail { ..mail, is_deleted: false, is_bulk: false })
  for index, verdict in judge(plain, schedule) {
    if verdict == :keep { expect verdicts[index] == :keep }
  }

  // A mark does stop a message from standing for the mail that isn't bulk.
  for index, verdict in judge(mails.map(mail => Mail { ..mail, is_deleted: false }), schedule) {
    if verdict == :keep and (mails[index].is_bulk or not mails[index].is_deleted) {
      expect verdicts[index] == :keep
    }
  }
}

test "the mail that no drop rule matches is judged as if the rest had never come" (
  samples: List<Sample>,
  small: SmallPolicy,
) {
  mails = samples.map(sample => sample.mail())
  kept = survivors(mails, small.policy(), at(tonight))
  expect kept.filter(mail => mail.drop_line is none)
    == survivors(mails.filter(mail => mail.drop_line is none), small.policy(), at(tonight))
}
