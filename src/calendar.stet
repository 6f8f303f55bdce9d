// States the schedule in terms of std's dates, and proves that schedule.stet follows it. The two
// share no arithmetic, so that a slip can't hide in both.
import time { Date, epoch_day, weekday_of }
import ./schedule { Period, Policy, Schedule, Tier, day_of }

// Whether a moment is in the years 0 to 9999.
pub spec fn is_in_range(moment: Moment) -> Bool {
  time.min_millis <= moment.ms() <= time.max_millis
}

spec fn days_between(earlier: Date, later: Date) -> Int { epoch_day(later) - epoch_day(earlier) }

// How many Mondays come after `earlier`, up to and including `later`.
spec fn weeks_between(earlier: Date, later: Date) -> Int {
  (days_between(earlier, later) + weekday_of(earlier) - weekday_of(later)) / 7
}

pub spec fn months_between(earlier: Date, later: Date) -> Int {
  12 * (later.year - earlier.year) + later.month - earlier.month
}

spec fn days_before(date: Date, count: Int) -> Date {
  time.date_of_epoch_day(epoch_day(date) - count)
}

// Whether two dates are in the same day, week or month.
pub spec fn shares(period: Period, a: Date, b: Date) -> Bool {
  match period {
    :day => a == b
    :week => days_between(a, b) == weekday_of(b) - weekday_of(a)
    :month => a.year == b.year and a.month == b.month
  }
}

// The tier that a date is in. The week or month that a tier begins in counts as its first.
pub spec fn tier(policy: Policy, today: Date, date: Date) -> Tier {
  age = days_between(date, today)
  if age <= policy.recent_days { return :recent }
  if age <= policy.recent_days + policy.days { return :daily }

  last_weekly = days_before(today, policy.recent_days + policy.days + 1)
  if weeks_between(date, last_weekly) < policy.weeks { return :weekly }

  weekly_days = if policy.weeks == 0 { 0 } else { weekday_of(last_weekly) + 7 * (policy.weeks - 1) }
  last_monthly = days_before(last_weekly, weekly_days)
  if months_between(date, last_monthly) < policy.months { :monthly } else { :expired }
}

// Two moments compete just when the calendar puts them in the same day, week or month.
pub proof fn numbers_follow_the_calendar(period: Period, a: Moment, b: Moment) {
  require is_in_range(a), is_in_range(b)
  claim (period.number_of(a) == period.number_of(b))
    == shares(period, time.date_of(a), time.date_of(b))

  day_is_date(a)
  day_is_date(b)
  time.epoch_day_round_trip(time.date_of(a))
  time.epoch_day_round_trip(time.date_of(b))
}

proof fn day_is_date(moment: Moment) {
  require is_in_range(moment)
  claim day_of(moment) == time.epoch_day(time.date_of(moment))
  claim time.date_of(moment) == time.date_of_epoch_day(day_of(moment))
}

// Each tier has just the days, weeks or months that were asked for.
pub proof fn tiers_follow_the_calendar(policy: Policy, now: Moment, moment: Moment) {
  require is_in_range(now), is_in_range(moment)
  claim Schedule.new(policy, now).tier_of(moment)
    == tier(policy, time.date_of(now), time.date_of(moment))

  day_is_date(now)
  day_is_date(moment)
}

// A tier never begins partway through one of its own days, weeks or months.
pub proof fn period_starts_in_tier(
  policy: Policy,
  now: Moment,
  period: Period,
  first: Moment,
  moment: Moment,
) {
  require is_in_range(now), is_in_range(first), is_in_range(moment), first <= moment
  require shares(period, time.date_of(first), time.date_of(moment))
  require (Schedule.new(policy, now).tier_of(moment), period) is (:daily, :day)
    | (:weekly, :week)
    | (:monthly, :month)
  claim Schedule.new(policy, now).tier_of(first) == Schedule.new(policy, now).tier_of(moment)

  day_is_date(now)
  day_is_date(first)
  day_is_date(moment)
}
