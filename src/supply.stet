// The rules for one item of a supplier order.
import json { Json }
import sql { Row }
import ./products { Product }
import ./values { Sku, Units, UnitsOrZero }

pub type OrderItem {
  pub readonly sku: Sku,
  pub readonly units: Units,
  pub readonly received: UnitsOrZero,
  pub readonly closed: UnitsOrZero,  // Given up on, for good.
  pub readonly outstanding: UnitsOrZero,
  pub readonly due_at: Moment,
}
  // Each ordered unit is exactly one of these.
  claim @outstanding + @received + @closed == @units

pub OrderItem is Json
pub OrderItem is Row

pub type Refusal = not_whole_cases | more_than_outstanding

// The due date is fixed here, so that a later change to the product can't move it.
pub fn OrderItem.place(product: Product, units: Units, now: Moment) -> OrderItem {
  claim succeeds == (units % product.case_size == 0)
  claim if succeeds { result.sku == product.sku and result.units == units }
  claim if succeeds { result.outstanding == units }
  claim if succeeds { result.due_at == now + 24h * product.lead_days }

  if units % product.case_size != 0 { fail Refusal.not_whole_cases }
  due_at = now + 24h * product.lead_days
  OrderItem { sku: product.sku, units, received: 0, closed: 0, outstanding: units, due_at }
}

pub fn OrderItem.receive(edit self, units: Units) {
  spec was = old self

  claim succeeds == (units <= was.outstanding)
  claim @received == was.received + if succeeds { units } else { 0 }
  claim @sku == was.sku and @units == was.units and @closed == was.closed and @due_at == was.due_at

  // No more is taken in than was ordered, and nothing that was given up on.
  claim @received <= was.units - was.closed

  if units > @outstanding { fail Refusal.more_than_outstanding }
  @outstanding -= units
  @received += units
}

// Gives up on whatever is still outstanding.
pub fn OrderItem.close(edit self) {
  spec was = old self

  claim self == OrderItem { ..was, closed: was.units - was.received, outstanding: 0 }
  claim if was.outstanding == 0 { self == was }

  @closed += @outstanding
  @outstanding = 0
}
