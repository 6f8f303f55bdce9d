import ./helpers { at }

// A Thursday.
const thursday = "2027-01-07 03:00:00"

test "each tier begins where the newer one ends" {
  schedule = Schedule(Policy { recent_days: 2, days: 5, weeks: 3, months: 2 }, at(thursday))
  expect schedule.tier_of(at("9999-12-31 23:59:59")) == :recent
  expect schedule.tier_of(at("2027-01-05 00:00:00")) == :recent
  expect schedule.tier_of(at("2027-01-04 23:59:59")) == :daily
  expect schedule.tier_of(at("2026-12-31 00:00:00")) == :daily
  expect schedule.tier_of(at("2026-12-30 23:59:59")) == :weekly
  expect schedule.tier_of(at("2026-12-14 00:00:00")) == :weekly
  expect schedule.tier_of(at("2026-12-13 23:59:59")) == :monthly
  expect schedule.tier_of(at("2026-11-01 00:00:00")) == :monthly
  expect schedule.tier_of(at("2026-10-31 23:59:59")) == :expired
}

test "with every count at 0, only today's mail hasn't expired" {
  schedule = Schedule(Policy { recent_days: 0, days: 0, weeks: 0, months: 0 }, at(thursday))
  expect schedule.tier_of(at("2027-01-07 00:00:00")) == :recent
  expect schedule.tier_of(at("2027-01-06 23:59:59")) == :expired
  expect not schedule.keeps_months
}

test "a huge count keeps its tier for good" {
  huge = u32.max_value()
  none_kept = Policy { recent_days: 0, days: 0, weeks: 0, months: 0 }
  (now, long_ago) = (at(thursday), at("0001-01-01 00:00:00"))
  expect Schedule(Policy { ..none_kept, recent_days: huge }, now).tier_of(long_ago) == :recent
  expect Schedule(Policy { ..none_kept, days: huge, months: 1 }, now).tier_of(long_ago) == :daily
  expect Schedule(Policy { ..none_kept, weeks: huge }, now).tier_of(long_ago) == :weekly
  expect Schedule(Policy { ..none_kept, months: huge }, now).tier_of(long_ago) == :monthly
}

type Few = u32 where it <= 14
type DayOfFourYears = Int where 0 <= it < 1461

test "each tier has as many calendar days, weeks or months as were asked for" (
  recent_days: Few,
  days: Few,
  weeks: Few,
  months: Few,
  today: DayOfFourYears,
) {
  now = at(thursday) + 24h * today
  schedule = Schedule(Policy { recent_days, days, weeks, months }, now)
  var recent = 0, daily = 0, weekly = Set<(Int, Int)>(), monthly = Set<(Int, Int)>()
  for age in 0..600 {
    moment = now - 24h * age
    date = time.date(moment)
    match schedule.tier_of(moment) {
      :recent => recent += 1
      :daily => daily += 1
      :weekly => weekly.add(date.iso_week())
      :monthly => monthly.add((date.year, date.month))
      :expired => {}
    }
  }

  expect recent == recent_days + 1 and daily == days
  expect weekly.size == weeks and monthly.size == months
  if weeks > 0 {
    expect time.date(Moment.epoch() + 24h * schedule.weekly_from).weekday() == 1
  }

  if months > 0 {
    expect time.date(Moment.epoch() + 24h * schedule.monthly_from).day == 1
  }
}
