// How long a patron may keep a cartridge. Days are UTC dates.
import time { Date }

pub type LoanDays = Int where 1 <= it <= 365

pub const usual_days = 42
const days_of_grace = 28  // from a reminder to a write-off

pub data Loan {
  days: LoanDays,  // how long it was at first
  due: Date,
  reminded: Date? = none,  // when a letter was printed for it, unless it has been renewed since
}

pub fn Loan.new(start: Date, days: LoanDays) -> Loan {
  claim result.days == days and time.days_between(start, result.due) == days

  Loan { days, due: days_after(start, days) }
}

// `days` is the loan's own length, unless it's given. The date never moves closer, and any
// reminder is canceled.
pub fn Loan.renewed(self, today: Date, days: LoanDays?) -> Loan {
  claim result.days == @days and result.reminded is none
  claim time.days_between(today, result.due) == max(days else @days, time.days_between(today, @due))

  asked = days_after(today, days else @days)
  Loan { days: @days, due: if @due.is_after(asked) { @due } else { asked } }
}

pub fn Loan.needs_reminder(self, today: Date) -> Bool { today.is_after(@due) and @reminded is none }

pub fn Loan.is_past_grace(self, today: Date) -> Bool {
  @reminded is some(day) and time.days_between(day, today) >= days_of_grace
}

fn days_after(start: Date, days: LoanDays) -> Date {
  start.plus_days(days) else panic("a loan ends before the year 10000")
}
