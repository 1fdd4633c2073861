// Weeks, and the promotions that run in them.
import time
import ./codes { Code }

// A week runs from Monday to Sunday. Week 0 is the one that 1970 began in, on a Thursday.
pub type Week = Int

pub fn week_of(day: time.Date) -> Week { (day.day_number() + 3).floor_div(7) }

// Both days are included. A promotion whose `products` is none is storewide.
pub data Promotion { first_day: time.Date, last_day: time.Date, products: List<Code>? }
  where first_day <= last_day

// One day of promotion is enough to make a week promotional.
pub fn Promotion.runs_in(self, week: Week) -> Bool {
  week_of(@first_day) <= week <= week_of(@last_day)
}
