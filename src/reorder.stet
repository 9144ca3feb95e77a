// How much of a product to buy.
import ./values { Days, Units }

// Returns the units to buy so that stock lasts `cover_days`, at a rate of `demand` every `days`.
pub fn units_to_order(
  demand: Size,
  days: Days,
  cover_days: Days,
  available: Size,
  case_size: Units,
) -> Int {
  claim result >= 0 and result % case_size == 0

  // It's enough, and one case fewer wouldn't be.
  claim (available + result) * days >= demand * cover_days
  claim result == 0 or (available + result - case_size) * days < demand * cover_days

  // What nobody asked for is never bought.
  claim if demand == 0 { result == 0 }

  needed = (demand * cover_days).ceil_div(days)
  if needed <= available { return 0 }
  (needed - available).round_up(case_size)
}

expect units_to_order(demand: 14, days: 7, cover_days: 3, available: 1, case_size: 1) == 5
expect units_to_order(demand: 14, days: 7, cover_days: 3, available: 1, case_size: 4) == 8
expect units_to_order(demand: 14, days: 7, cover_days: 3, available: 6, case_size: 4) == 0
expect units_to_order(demand: 1, days: 366, cover_days: 1, available: 0, case_size: 6) == 6
