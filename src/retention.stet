// Decides which messages are kept.
import ./schedule { Period, Schedule }

// What the decision needs to know about a message. It's protected if it's flagged, matches a `keep`
// rule, or if there's doubt about what it holds.
pub data Mail {
  received_at: Moment?,
  is_protected: Bool = false,
  is_deleted: Bool = false,  // It's marked so, and a mail reader may remove it any day.
  is_bulk: Bool = false,     // It matches a `bulk` rule.
  drop_line: Size? = none,   // The line of the first `drop` rule that it matches.
}

// Why a message is dropped: by a tier, for its age, or by the `drop` rule on this line.
pub type Reason = daily | weekly | monthly | expired | line(Size)

pub fn Reason.text(self) -> Text {
  match self {
    :daily => "one per day"
    :weekly => "one per week"
    :monthly => "one per month"
    :expired => "too old"
    :line(number) => "dropped by line {number}"
  }
}

pub type Verdict = keep | drop(Reason)

// The positions of the messages that are kept, in the file's order.
pub spec fn kept_indexes(verdicts: [Verdict]) -> [Int] {
  range_list(0, verdicts.size).filter(index => verdicts.get(index) == :keep)
}

// Each period keeps the earliest of all its messages, the earliest that isn't marked deleted, and
// the earliest that isn't bulk either. They may be the same one. A message that matches a `drop`
// rule is no rival, even if it's kept, or protecting it could cost another its place.
pub type Rivals = every_message | undeleted | personal

pub fn Rivals.include(self, mail: Mail) -> Bool {
  if mail.drop_line is not none { return false }

  match self {
    :every_message => true
    :undeleted => not mail.is_deleted
    :personal => not mail.is_deleted and not mail.is_bulk
  }
}

// Whether the message at `index` is one of the rivals in the period with this number.
spec fn is_in(mails: [Mail], index: Int, rivals: Rivals, period: Period, number: Int) -> Bool {
  0 <= index < mails.size
    and rivals.include(mails[index])
    and mails[index].received_at is some(moment)
    and period.number_of(moment) == number
}

// Whether message `a` is `b`, was received before it, or ties with it and comes first in the file.
pub spec fn is_no_later(mails: [Mail], a: Int, b: Int) -> Bool {
  0 <= a < mails.size
    and 0 <= b < mails.size
    and mails[a].received_at is some(first)
    and mails[b].received_at is some(second)
    and (first < second or (first == second and a <= b))
}

// Whether the message at `index` is one of the rivals in its day, week or month, and no other comes
// before it.
pub spec fn is_earliest(mails: [Mail], index: Int, rivals: Rivals, period: Period) -> Bool {
  0 <= index < mails.size
    and rivals.include(mails[index])
    and mails[index].received_at is some(moment)
    and every other in 0..mails.size {
      if is_in(mails, other, rivals, period, period.number_of(moment)) {
        is_no_later(mails, index, other)
      }
    }
}

// Whether the message at `index` is one that its day, week or month keeps.
pub spec fn is_winner(mails: [Mail], index: Int, period: Period) -> Bool {
  is_earliest(mails, index, :every_message, period)
    or is_earliest(mails, index, :undeleted, period)
    or is_earliest(mails, index, :personal, period)
}

pub proof fn wins_its_day(mails: [Mail], index: Int, period: Period) {
  claim if is_winner(mails, index, period) { is_winner(mails, index, :day) }
}

// The position and the receipt time of a period's earliest message.
type Winner { index: Size, received_at: Moment }

// Returns the earliest rival in each period that has one, by the period's number.
fn find_winners(mails: [Mail], rivals: Rivals, period: Period) -> Map<Int, Winner> {
  claim every number, winner in result { is_in(mails, winner.index, rivals, period, number) }
  claim every index in 0..mails.size {
    if rivals.include(mails[index]) and mails[index].received_at is some(moment) {
      result.get(period.number_of(moment)) is some(winner)
        and is_no_later(mails, winner.index, index)
    }
  }

  var winners = Map<Int, Winner>()
  for index, mail in mails {
    invariant every number, winner in winners {
      winner.index < index
        and rivals.include(mails[winner.index])
        and mails[winner.index].received_at == winner.received_at
        and period.number_of(winner.received_at) == number
    }

    invariant every seen in 0..index {
      if rivals.include(mails[seen]) and mails[seen].received_at is some(moment) {
        winners.get(period.number_of(moment)) is some(winner)
          and is_no_later(mails, winner.index, seen)
      }
    }

    if not rivals.include(mail) { continue }
    received_at = mail.received_at else continue
    number = period.number_of(received_at)
    if winners.get(number) is some(winner) and winner.received_at <= received_at { continue }
    winners[number] = Winner { index, received_at }
  }

  winners
}

// Says of each message whether it wins its day, week or month.
fn mark_winners(mails: [Mail], period: Period) -> List<Bool> {
  claim result.size == mails.size
  claim every index in 0..mails.size { result[index] == is_winner(mails, index, period) }

  of_all = find_winners(mails, :every_message, period)
  of_undeleted = find_winners(mails, :undeleted, period)
  of_personal = find_winners(mails, :personal, period)
  List.filled_by(mails.size, index => {
    mail = mails[index]
    if mail.drop_line is not none { return false }

    // A message that's the earliest of some rivals is the earliest of any fewer that include it.
    winners = if mail.is_deleted {
      of_all
    } else if mail.is_bulk {
      of_undeleted
    } else {
      of_personal
    }

    mail.received_at is some(moment) and winners[period.number_of(moment)].index == index
  })
}

// The periods that a message wins.
type Wins { day: Bool, week: Bool, month: Bool }

fn verdict_for(mail: Mail, wins: Wins, schedule: Schedule) -> Verdict {
  if mail.is_protected { return :keep }
  received_at = mail.received_at else return :keep
  tier = schedule.tier_of(received_at)
  if tier != :recent and mail.drop_line is some(number) { return :drop(:line(number)) }

  // A month can begin in the middle of a week. Its winners have to get through the weekly tier, or
  // they would be gone by the night when the monthly tier needs them.
  stands_for_month = wins.month and schedule.keeps_months
  match tier {
    :recent => :keep
    :daily => if wins.day { :keep } else { :drop(:daily) }
    :weekly => if wins.week or stands_for_month { :keep } else { :drop(:weekly) }
    :monthly => if wins.month { :keep } else { :drop(:monthly) }
    :expired => :drop(:expired)
  }
}

// Whether `verdict` is the right one for the message at `index`.
pub spec fn is_right(verdict: Verdict, mails: [Mail], index: Int, schedule: Schedule) -> Bool {
  mail = mails.get(index) else return false
  moment = mail.received_at else return verdict is :keep
  tier = schedule.tier_of(moment)
  is_wanted = mail.is_protected
    or tier == :recent
    or (tier == :daily and is_winner(mails, index, :day))
    or (tier == :weekly and is_winner(mails, index, :week))
    or (tier is :weekly | :monthly and schedule.keeps_months and is_winner(mails, index, :month))

  if not is_wanted and mail.drop_line is some(number) { return verdict == :drop(:line(number)) }

  match verdict {
    :keep => is_wanted
    :drop(:daily) => not is_wanted and tier == :daily
    :drop(:weekly) => not is_wanted and tier == :weekly
    :drop(:monthly) => not is_wanted and tier == :monthly
    :drop(:expired) => not is_wanted and tier == :expired
    :drop(:line(_)) => false
  }
}

// Returns a verdict for each message, in the same order.
pub fn judge(mails: [Mail], schedule: Schedule) -> List<Verdict> {
  claim result.size == mails.size
  claim every index in 0..mails.size { is_right(result[index], mails, index, schedule) }

  // Whatever the schedule, nothing that's protected or has no receipt time is lost.
  claim every index, mail in mails {
    if mail.is_protected or mail.received_at is none { result[index] == :keep }
  }

  // A `drop` rule takes all the other mail that it matches, once that's no longer recent, and no
  // other message is put down to one.
  claim every index, mail in mails {
    if mail.drop_line is some(number)
        and mail.received_at is some(moment)
        and not mail.is_protected {
      result[index]
        == if schedule.tier_of(moment) == :recent { :keep } else { :drop(:line(number)) }
    } else {
      result[index] is not :drop(:line(_))
    }
  }

  // A month's winners aren't lost on their way through the newer tiers.
  claim every index in 0..mails.size {
    if schedule.keeps_months and is_winner(mails, index, :month) {
      result[index] is :keep | :drop(:expired)
    }
  } by {
    wins_its_day(mails, index, :month)
  }

  of_day = mark_winners(mails, :day)
  of_week = mark_winners(mails, :week)
  of_month = mark_winners(mails, :month)
  List.filled_by(mails.size, index => {
    wins = Wins { day: of_day[index], week: of_week[index], month: of_month[index] }
    verdict_for(mails[index], wins, schedule)
  })
}
