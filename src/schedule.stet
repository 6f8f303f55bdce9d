// Divides the calendar into tiers, counting back from today. Days are in UTC, and weeks begin on
// Monday.
import time
import ./calendar

// How much to keep. Each tier begins where the one above it ends.
pub data Policy { recent_days: u32, days: u32, weeks: u32, months: u32 }

pub type Tier = recent | daily | weekly | monthly | expired

// The first day of each tier, in days since 1970. An empty tier has that of the newer one beside
// it.
pub data Schedule {
  recent_from: Int,
  daily_from: Int,
  weekly_from: Int,
  monthly_from: Int,
  keeps_months: Bool,  // Whether any were asked for, even if the calendar ends before them.
}
  where monthly_from <= weekly_from <= daily_from <= recent_from
    and (keeps_months or monthly_from == weekly_from)

pub type Period = day | week | month

const ms_per_day = 86_400_000

pub fn day_of(moment: Moment) -> Int { moment.ms().floor_div(ms_per_day) }

// Day 0 was a Thursday.
fn monday_of(day: Int) -> Int { day - (day + 3).floor_mod(7) }

// Returns a number that two moments share only if they fall in the same period of this kind.
pub fn Period.number_of(self, moment: Moment) -> Int {
  match self {
    :day => day_of(moment)
    :week => monday_of(day_of(moment))
    :month => {
      date = time.date(moment)
      date.year * 12 + date.month
    }
  }
}

// Returns the first day of the last `count` weeks before the day `end`. The latest of them is only
// part of a week, unless `end` is a Monday.
fn weeks_before(end: Int, count: u32) -> Int {
  if count == 0 { end } else { monday_of(end - 1) - 7 * (Int(count) - 1) }
}

// The same, for months. It stops at the year 0, where the calendar begins.
fn months_before(end: Int, count: u32) -> Int {
  claim result <= end
  claim every day: time.DayNumber {
    if day < end <= 2_932_897 {
      (result <= day)
        == (calendar.months_between(time.date_of_epoch_day(day), time.date_of_epoch_day(end - 1))
          < count)
    }
  }

  if count == 0 { return end }
  last_day = time.DayNumber.of(end - 1) else return end
  latest = time.Date.from_day_number(last_day).with_day(1)
  earliest = latest.plus_months(1 - Int(count)) else time.Date { year: 0, month: 1, day: 1 }
  earliest.day_number()
}

pub fn Schedule.new(policy: Policy, now: Moment) -> Schedule {
  // The window has the whole of today, and then that many whole days.
  claim result.recent_from == day_of(now) - policy.recent_days
  claim result.daily_from == result.recent_from - policy.days
  claim result.keeps_months == (policy.months > 0)

  recent_from = day_of(now) - policy.recent_days
  daily_from = recent_from - policy.days
  weekly_from = weeks_before(daily_from, policy.weeks)
  monthly_from = months_before(weekly_from, policy.months)
  Schedule { recent_from, daily_from, weekly_from, monthly_from, keeps_months: policy.months > 0 }
}

pub fn Schedule.tier_of(self, moment: Moment) -> Tier {
  day = day_of(moment)
  if day >= @recent_from { return :recent }
  if day >= @daily_from { return :daily }
  if day >= @weekly_from { return :weekly }
  if day >= @monthly_from { return :monthly }
  :expired
}

// Mail that's no older than the recent window is inside it, at any time of day, and so is mail
// that's dated in the future.
pub proof fn window_is_never_short(policy: Policy, now: Moment, received_at: Moment) {
  claim if now.ms() - received_at.ms() <= Int(policy.recent_days) * 24 * 60 * 60 * 1000 {
    Schedule.new(policy, now).tier_of(received_at) == :recent
  }
}

// Mail never moves back to a newer tier as the nights pass.
pub proof fn tiers_only_move_forward(policy: Policy, earlier: Moment, later: Moment) {
  require calendar.is_in_range(earlier), calendar.is_in_range(later), earlier <= later

  spec a = Schedule.new(policy, earlier)
  spec b = Schedule.new(policy, later)
  claim a.recent_from <= b.recent_from and a.daily_from <= b.daily_from
  claim a.weekly_from <= b.weekly_from and a.monthly_from <= b.monthly_from
}
