// How much of a product to buy.
import ./values { Days, DaysOrZero, Units }

// What a depot has and owes of a product, and the terms on which it can get more.
pub data Position {
  available: Size,
  on_order: Size = 0,
  waiting: Size = 0,  // Asked for, and still to be picked.
  lead_days: DaysOrZero = 0,
  case_size: Units = 1,
}

// Returns the units to buy so that stock lasts until they come and `cover_days` more, at a rate of
// `demand` every `days`.
pub fn units_to_order(demand: Size, days: Days, cover_days: Days, position: Position) -> Int {
  spec covered = position.available + position.on_order - position.waiting + result
  spec target = demand * (position.lead_days + cover_days)

  claim result >= 0 and result % position.case_size == 0

  // It's enough, and one case fewer wouldn't be.
  claim covered * days >= target
  claim result == 0 or (covered - position.case_size) * days < target

  // What nobody asked for is never bought.
  claim if demand == 0 and position.waiting == 0 { result == 0 }

  needed = (demand * (position.lead_days + cover_days)).ceil_div(days)
  free = position.available + position.on_order - position.waiting
  if needed <= free { return 0 }
  (needed - free).round_up(position.case_size)
}

// Once the advice has been placed there's none left, however much of what's on order has come.
pub proof fn advice_is_given_once(
  demand: Size,
  days: Days,
  cover_days: Days,
  before: Position,
  after: Position,
  received: Size,
) {
  require after.lead_days == before.lead_days and after.case_size == before.case_size
  require after.waiting == before.waiting
  require after.available == before.available + received
  require after.on_order
    == before.on_order + units_to_order(demand, days, cover_days, before) - received

  claim units_to_order(demand, days, cover_days, after) == 0
}

expect units_to_order(demand: 14, days: 7, cover_days: 3, position: Position { available: 1 }) == 5

expect units_to_order(demand: 14, days: 7, cover_days: 3, position: Position {
  available: 1,
  case_size: 4,
}) == 8

expect units_to_order(demand: 14, days: 7, cover_days: 3, position: Position {
  available: 6,
  case_size: 4,
}) == 0

expect units_to_order(demand: 1, days: 366, cover_days: 1, position: Position {
  available: 0,
  case_size: 6,
}) == 6

expect units_to_order(demand: 14, days: 7, cover_days: 3, position: Position {
  available: 1,
  on_order: 2,
  lead_days: 2,
}) == 7

expect units_to_order(demand: 4, days: 7, cover_days: 7, position: Position {
  available: 1,
  waiting: 4,
}) == 7
