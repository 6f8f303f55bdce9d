// Proves three promises from the user's side, by the options, the dates and the verdicts: that each
// period keeps its earliest mail, that a new rule costs only the mail that it's meant to drop, and
// that pruning every night costs no more than pruning once.
import time { date_of }
import ./calendar { is_in_range }
import ./retention { Mail, Rivals, is_earliest, is_no_later, is_winner, judge }
import ./schedule { Period, Policy, Schedule, Tier }

spec fn has_dates_in_range(mails: [Mail]) -> Bool {
  every mail in mails {
    if mail.received_at is some(moment) { is_in_range(moment) }
  }
}

// Whether the message at `index` matches no `drop` rule, and was received in the same day, week or
// month as `moment`.
spec fn competes_in(mails: [Mail], index: Int, period: Period, moment: Moment) -> Bool {
  0 <= index < mails.size
    and mails[index].drop_line is none
    and mails[index].received_at is some(received_at)
    and calendar.shares(period, date_of(received_at), date_of(moment))
}

spec fn keeps_one_per(tier: Tier, period: Period) -> Bool {
  (tier, period) is (:daily, :day) | (:weekly, :week) | (:monthly, :month)
}

// The three kinds of message of which a period keeps the earliest. This doesn't use
// `Rivals.include`, so that a slip there can't change the promise too.
spec fn is_of_kind(mail: Mail, kind: Rivals) -> Bool {
  match kind {
    // No period loses its earliest message.
    :every_message => true
    // Compacting the folder empties no period.
    :undeleted => not mail.is_deleted
    // Bulk mail crowds out no period's own.
    :personal => not mail.is_deleted and not mail.is_bulk
  }
}

// Whether the message at `index` is the earliest of its kind in the day, week or month of `moment`.
spec fn is_first_of_kind(
  mails: [Mail],
  index: Int,
  kind: Rivals,
  period: Period,
  moment: Moment,
) -> Bool {
  competes_in(mails, index, period, moment)
    and is_of_kind(mails[index], kind)
    and every other in 0..mails.size {
      if competes_in(mails, other, period, moment) and is_of_kind(mails[other], kind) {
        is_no_later(mails, index, other)
      }
    }
}

// If a moment is in a tier, then that day, week or month keeps its earliest message of each kind.
// That's so even if the tier has only part of the week or month, and the message came outside it.
pub proof fn no_period_loses_its_earliest(
  mails: [Mail],
  policy: Policy,
  now: Moment,
  moment: Moment,
  period: Period,
  kind: Rivals,
  earliest: Int,
) {
  require is_in_range(now), is_in_range(moment), has_dates_in_range(mails)
  require keeps_one_per(calendar.tier(policy, date_of(now), date_of(moment)), period)
  require is_first_of_kind(mails, earliest, kind, period, moment)

  claim judge(mails, Schedule.new(policy, now))[earliest] == :keep

  first = mails[earliest].received_at else return
  calendar.tiers_follow_the_calendar(policy, now, moment)
  if first <= moment {
    calendar.period_starts_in_tier(policy, now, period, first, moment)
  }

  earliest_by_the_calendar(mails, earliest, kind, period, moment)

  // If it came after `moment`, it may still be in a newer tier.
  retention.wins_its_day(mails, earliest, period)
}

// What's earliest by the calendar is earliest by the schedule's own numbers.
proof fn earliest_by_the_calendar(
  mails: [Mail],
  earliest: Int,
  kind: Rivals,
  period: Period,
  moment: Moment,
) {
  require is_in_range(moment), has_dates_in_range(mails)
  require is_first_of_kind(mails, earliest, kind, period, moment)

  claim is_earliest(mails, earliest, kind, period)

  first = mails[earliest].received_at else return
  calendar.numbers_follow_the_calendar(period, first, moment)
  prove every other in 0..mails.size {
    if mails[other].drop_line is none
        and mails[other].received_at is some(rival)
        and period.number_of(rival) == period.number_of(first) {
      competes_in(mails, other, period, moment)
    }
  } by {
    if mails[other].received_at is some(rival) {
      calendar.numbers_follow_the_calendar(period, rival, moment)
    }
  }
}

// Whether `after` is the same mail as `before`, with at least the same messages protected.
spec fn protects_more(before: [Mail], after: [Mail]) -> Bool {
  after.size == before.size and every index in 0..before.size {
    after[index].received_at == before[index].received_at
      and after[index].is_deleted == before[index].is_deleted
      and (after[index].is_protected or not before[index].is_protected)
  }
}

// A `keep` rule only protects more mail. With it, no message that was kept is lost, and nothing
// changes for one that it doesn't protect.
pub proof fn keep_rules_cost_nothing(before: [Mail], after: [Mail], plan: Schedule, index: Int) {
  require protects_more(before, after), 0 <= index < before.size
  require every other in 0..before.size {
    after[other].is_bulk == before[other].is_bulk
      and after[other].drop_line == before[other].drop_line
  }

  claim if judge(before, plan)[index] == :keep { judge(after, plan)[index] == :keep }
  claim if not after[index].is_protected { judge(after, plan)[index] == judge(before, plan)[index] }

  prove every rivals: Rivals {
    every period: Period {
      is_earliest(before, index, rivals, period) == is_earliest(after, index, rivals, period)
    }
  }
}

// With no rules nothing is bulk or matches a `drop` rule. Whatever a first rules file then says, no
// message that was kept is lost, unless one of its `drop` rules matches it.
pub proof fn first_rules_cost_nothing(before: [Mail], after: [Mail], plan: Schedule, index: Int) {
  require protects_more(before, after), 0 <= index < before.size
  require every mail in before { not mail.is_bulk and mail.drop_line is none }
  require after[index].drop_line is none

  claim if judge(before, plan)[index] == :keep { judge(after, plan)[index] == :keep }

  prove every period: Period {
    if is_winner(before, index, period) { is_winner(after, index, period) }
  }
}

// A new `drop` rule only matches more mail, and may renumber the others. No message that was kept
// is lost, unless the new rule matches it.
pub proof fn drop_rules_cost_nothing_else(
  before: [Mail],
  after: [Mail],
  plan: Schedule,
  index: Int,
) {
  require protects_more(before, after), 0 <= index < before.size
  require every other in 0..before.size {
    after[other].is_bulk == before[other].is_bulk
      and (after[other].drop_line is not none or before[other].drop_line is none)
  }

  require (after[index].drop_line is none) == (before[index].drop_line is none)

  claim if judge(before, plan)[index] == :keep { judge(after, plan)[index] == :keep }

  prove every rivals: Rivals {
    every period: Period {
      if is_earliest(before, index, rivals, period) { is_earliest(after, index, rivals, period) }
    }
  }
}

// Whether `part` is some of `mails`, in the same order. `places` says where each of them is.
spec fn is_part_of(part: [Mail], mails: [Mail], places: [Int]) -> Bool {
  places.size == part.size
    and (every index in 0..part.size {
      0 <= places[index] < mails.size and part[index] == mails[places[index]]
    })
    and every a in 0..part.size {
      every b in 0..a { places[b] < places[a] }
    }
}

// If pruning all the mail on the last night would keep a message, so does every run up to then,
// whatever earlier runs have dropped and whatever has yet to arrive.
pub proof fn nightly_runs_cost_nothing(
  mails: [Mail],
  part: [Mail],
  places: [Int],
  policy: Policy,
  night: Moment,
  last_night: Moment,
  index: Int,
) {
  require is_in_range(night), is_in_range(last_night), night <= last_night
  require is_part_of(part, mails, places), 0 <= index < part.size

  claim if judge(mails, Schedule.new(policy, last_night))[places[index]] == :keep {
    judge(part, Schedule.new(policy, night))[index] == :keep
  }

  // On the earlier night, the message was in the same tier or a newer one.
  schedule.tiers_only_move_forward(policy, night, last_night)

  // With fewer rivals, it still won each period that it wins on the last night.
  prove every rivals: Rivals {
    every period: Period {
      if is_earliest(mails, places[index], rivals, period) {
        is_earliest(part, index, rivals, period)
      }
    }
  }

  // And the winner of a week or a month gets through the daily tier.
  prove every period: Period {
    if is_winner(part, index, period) { is_winner(part, index, :day) }
  } by {
    retention.wins_its_day(part, index, period)
  }
}
