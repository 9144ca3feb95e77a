// The rules for what becomes of a pick: whether the customer kept it, and what came back.
import json { Json }
import sql { Row }
import ./shelf { Shelf }
import ./values { Units, UnitsOrZero }

pub type Outcome {
  id: Int,
  pub readonly units: Units,
  pub readonly return_by: Moment,
  pub readonly kept: UnitsOrZero?,  // None until the customer has answered.
  pub readonly restocked: UnitsOrZero,
  pub readonly written_off: UnitsOrZero,
}
  // Each picked unit is kept, restocked or written off at most once.
  claim (@kept else @units) + @restocked + @written_off <= @units

pub Outcome is Row

pub type Refusal = more_than_held | more_than_refused

// A customer may give up more units at any time. A refusal can only be taken back until the request
// has a later round, since that may have replaced those units. `wanted` is how many the customer
// has yet to get.
pub fn Outcome.answer(edit self, kept: UnitsOrZero, wanted: Size, has_later_round: Bool) {
  spec was = old self
  spec added = kept - (was.kept else was.units)
  spec not_back = was.units - was.restocked - was.written_off

  claim succeeds == (added <= 0 or (not has_later_round and kept <= not_back and added <= wanted))
  claim self == if succeeds { Outcome { ..old self, kept } } else { old self }

  // It never leaves the customer with more than they asked for.
  claim (@kept else @units) - (old @kept else @units) <= wanted

  held = @kept else @units
  most = if has_later_round { held } else { min(held + wanted, @units - @restocked - @written_off) }
  if kept > most { fail Refusal.more_than_held }
  @kept = kept
}

pub type Verdict = restocked | opened | late
pub Verdict is Json

// Takes in refused units that have come back to the depot. `shelf` is the picked product's.
pub fn Outcome.take_back(
  edit self,
  edit shelf: Shelf,
  units: Units,
  is_unopened: Bool,
  now: Moment,
) -> Verdict {
  spec was = old self
  spec is_fit = is_unopened and now <= was.return_by
  spec still_out = was.units - (was.kept else was.units) - was.restocked - was.written_off

  claim succeeds == (units <= still_out)
  claim if succeeds { (result is :restocked) == is_fit }
  claim shelf.available == old shelf.available + if succeeds and is_fit { units } else { 0 }
  claim @restocked == old @restocked + if succeeds and is_fit { units } else { 0 }
  claim @written_off == old @written_off + if succeeds and not is_fit { units } else { 0 }
  claim @kept == old @kept and @units == old @units and @return_by == old @return_by

  // Nothing that's been opened, or has been out too long, is ever sold again.
  claim if not is_unopened or now > @return_by { shelf == old shelf }

  refused = @units - (@kept else @units)
  if @restocked + @written_off + units > refused { fail Refusal.more_than_refused }

  verdict: Verdict = if not is_unopened {
    :opened
  } else if now > @return_by {
    :late
  } else {
    :restocked
  }

  if verdict is :restocked {
    shelf.receive(units)
    @restocked += units
  } else {
    @written_off += units
  }

  verdict
}

test "a unit is in time up to the last instant of its limit" {
  return_by = Moment.epoch() + 1h
  var outcome = Outcome { id: 1, units: 2, return_by, kept: 0, restocked: 0, written_off: 0 }
  var shelf = Shelf(0)
  expect outcome.take_back(edit shelf, 1, true, return_by) == :restocked
  expect outcome.take_back(edit shelf, 1, true, return_by + 1ms) == :late
  expect shelf.available == 1
}
