// How long a patron may keep a cartridge. Days are UTC dates.
import time { Date }

pub type LoanDays = Int where 1 <= it <= 365

pub const usual_days = 42

pub data Loan {
  days: LoanDays,  // how long it was at first
  due: Date,
}

pub fn Loan.new(start: Date, days: LoanDays) -> Loan {
  claim result.days == days and time.days_between(start, result.due) == days

  Loan { days, due: days_after(start, days) }
}

fn days_after(start: Date, days: LoanDays) -> Date {
  start.plus_days(days) else panic("a loan ends before the year 10000")
}
