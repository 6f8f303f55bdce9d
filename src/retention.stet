// Decides which messages are kept.
import ./schedule { Period, Schedule }

// What the decision needs to know about a message. It's protected if it's flagged, or if
// there's doubt about what it holds. If it's marked deleted, a mail reader may remove it any day.
pub data Mail { received_at: Moment?, is_protected: Bool = false, is_deleted: Bool = false }

// The rules that can drop a message.
pub table Rule | text: Str {
  daily        | "one per day"
  weekly       | "one per week"
  monthly      | "one per month"
  expired      | "too old"
}

pub type Verdict = keep | drop(Rule)

// The positions of the messages that are kept, in the file's order.
pub spec fn kept_indexes(verdicts: [Verdict]) -> [Int] {
  range_list(0, verdicts.size).filter(index => verdicts.get(index) == :keep)
}

// Whether the message at `index` was received in the period with this number.
spec fn is_in(mails: [Mail], index: Int, period: Period, number: Int) -> Bool {
  0 <= index < mails.size
    and mails[index].received_at is some(moment)
    and period.number_of(moment) == number
}

// Whether message `a` is `b`, was received before it, or ties with it and comes first in the file.
pub spec fn is_no_later(mails: [Mail], a: Int, b: Int) -> Bool {
  0 <= a < mails.size
    and 0 <= b < mails.size
    and mails[a].received_at is some(first)
    and mails[b].received_at is some(second)
    and (first < second or (first == second and a <= b))
}

// Whether no other message of its day, week or month comes before the one at `index`.
pub spec fn is_earliest(mails: [Mail], index: Int, period: Period) -> Bool {
  0 <= index < mails.size
    and mails[index].received_at is some(moment)
    and every other in 0..mails.size {
      if is_in(mails, other, period, period.number_of(moment)) { is_no_later(mails, index, other) }
    }
}

// The position and the receipt time of a period's earliest message.
type Winner { index: Size, received_at: Moment }

// Returns the earliest message of each period that has mail, by the period's number.
fn find_winners(mails: [Mail], period: Period) -> Map<Int, Winner> {
  claim every number, winner in result { is_in(mails, winner.index, period, number) }
  claim every index in 0..mails.size {
    if mails[index].received_at is some(moment) {
      result.get(period.number_of(moment)) is some(winner)
        and is_no_later(mails, winner.index, index)
    }
  }

  var winners = Map<Int, Winner>()
  for index, mail in mails {
    invariant every number, winner in winners {
      winner.index < index
        and mails[winner.index].received_at == winner.received_at
        and period.number_of(winner.received_at) == number
    }

    invariant every seen in 0..index {
      if mails[seen].received_at is some(moment) {
        winners.get(period.number_of(moment)) is some(winner)
          and is_no_later(mails, winner.index, seen)
      }
    }

    received_at = mail.received_at else continue
    number = period.number_of(received_at)
    if winners.get(number) is some(winner) and winner.received_at <= received_at { continue }
    winners[number] = Winner { index, received_at }
  }

  winners
}

// Says of each message whether it's the earliest of its day, week or month.
fn mark_earliest(mails: [Mail], period: Period) -> List<Bool> {
  claim result.size == mails.size
  claim every index in 0..mails.size { result[index] == is_earliest(mails, index, period) }

  winners = find_winners(mails, period)
  List.filled_by(mails.size, index => {
    mails[index].received_at is some(moment) and winners[period.number_of(moment)].index == index
  })
}

// The periods in which a message is the earliest.
type Wins { day: Bool, week: Bool, month: Bool }

fn verdict_for(mail: Mail, wins: Wins, schedule: Schedule) -> Verdict {
  if mail.is_protected { return :keep }
  received_at = mail.received_at else return :keep

  // A month can begin in the middle of a week. Its earliest message has to get through the weekly
  // tier, or it would be gone by the night when the monthly tier needs it.
  stands_for_month = wins.month and schedule.keeps_months
  match schedule.tier_of(received_at) {
    :recent => :keep
    :daily => if wins.day { :keep } else { :drop(:daily) }
    :weekly => if wins.week or stands_for_month { :keep } else { :drop(:weekly) }
    :monthly => if wins.month { :keep } else { :drop(:monthly) }
    :expired => :drop(:expired)
  }
}

// Whether `verdict` is what the rules say of the message at `index`.
pub spec fn is_right(verdict: Verdict, mails: [Mail], index: Int, schedule: Schedule) -> Bool {
  mail = mails.get(index) else return false
  moment = mail.received_at else return verdict is :keep
  tier = schedule.tier_of(moment)
  is_wanted = mail.is_protected
    or tier == :recent
    or (tier == :daily and is_earliest(mails, index, :day))
    or (tier == :weekly and is_earliest(mails, index, :week))
    or (tier is :weekly | :monthly and schedule.keeps_months and is_earliest(mails, index, :month))

  match verdict {
    :keep => is_wanted
    :drop(:daily) => not is_wanted and tier == :daily
    :drop(:weekly) => not is_wanted and tier == :weekly
    :drop(:monthly) => not is_wanted and tier == :monthly
    :drop(:expired) => not is_wanted and tier == :expired
  }
}

// Returns a verdict for each message, in the same order.
pub fn judge(mails: [Mail], schedule: Schedule) -> List<Verdict> {
  claim result.size == mails.size
  claim every index in 0..mails.size { is_right(result[index], mails, index, schedule) }

  // Whatever the schedule, nothing that's protected or has no receipt time is lost.
  claim every index, mail in mails {
    if mail.is_protected or mail.received_at is none { result[index] == :keep }
  }

  // A month's earliest message isn't lost on its way through the newer tiers.
  claim every index in 0..mails.size {
    if schedule.keeps_months and is_earliest(mails, index, :month) {
      result[index] is :keep | :drop(:expired)
    }
  }

  of_day = mark_earliest(mails, :day)
  of_week = mark_earliest(mails, :week)
  of_month = mark_earliest(mails, :month)
  List.filled_by(mails.size, index => {
    wins = Wins { day: of_day[index], week: of_week[index], month: of_month[index] }
    verdict_for(mails[index], wins, schedule)
  })
}
