// Days as numbers, today's date, and the lengths of time that rules can state.
import system
import time
import zone

pub type Day = time.DayNumber

pub const first_day = -719_528  // 0000-01-01
pub const end = 2_932_897       // The day after 9999-12-31, which is where an endless period stops.

pub type DayOrEnd = Int where first_day <= it <= end

pub type Unit = day | week | month | year
pub type Count = u32 where it >= 1
pub data Length { count: Count, unit: Unit }

pub Length is Shown {
  fn text(self) -> Text { Int(@count).with_noun(@unit.name) }
}

// Returns how many days this length covers if it begins on `day`, as far as the calendar goes. A
// month that begins on January 31 is over when the last day of February begins.
pub fn Length.days_from(self, day: Day) -> Int {
  claim 1 <= result <= end - day
  claim if @unit is :day { result == min(Int(@count), end - day) }
  claim if @unit is :week { result == min(7 * Int(@count), end - day) }
  claim if @unit is :month { is_months_later(day + result, day, Int(@count)) }
  claim if @unit is :year { is_months_later(day + result, day, 12 * Int(@count)) }

  count = Int(@count)
  match @unit {
    :day => min(count, end - day)
    :week => min(7 * count, end - day)
    :month => days_in_months(day, count)
    :year => days_in_months(day, 12 * count)
  }
}

// Whether `later` has the same day of the month as `day`, or else the last day of a shorter month.
spec fn is_months_later(later: Int, day: Int, months: Int) -> Bool {
  (from, to) = (time.date_of_epoch_day(day), time.date_of_epoch_day(later))
  month = 12 * from.year + from.month + months
  if month > 12 * 9999 + 12 { return later == end }

  later < end
    and 12 * to.year + to.month == month
    and to.day == min(from.day, time.month_length(to.year, to.month))
}

fn days_in_months(day: Day, months: Int) -> Int {
  require months >= 1
  claim 1 <= result <= end - day
  claim is_months_later(day + result, day, months)

  later = date(day).plus_months(months) else return end - day
  later.day_number() - day
}

pub fn date(day: Day) -> time.Date { time.Date.from_day_number(day) }

// Returns the date in the machine's time zone.
pub fn today() -> Day {
  zone.local(system.time_zone()).to_local(Clock.now()).date.day_number()
}
