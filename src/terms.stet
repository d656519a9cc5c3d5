// The program's rules and the worker's award, which stay the same for a whole claim.
import time { Date }
import ./money { Money }
import ./payment { Reductions }

pub type Count = Int where it >= 0
pub type PositiveCount = Int where it >= 1

pub data Rules { benefit_year_weeks: PositiveCount, waiting_weeks: Count, reductions: Reductions }

// `starts` is the first day of week 1, so it also says on which weekday each week begins.
pub data Award { starts: Date, weekly_benefit: Money, total: Money }
  where weekly_benefit > 0, "weekly_benefit must be more than 0"
