# Notes

## Open questions
- **Should shortfall that the product fills only after a raise cover the added units?** It does, since the
  ticket only sets aside what was filled before. Request 2 Greek, send `[]`, correct it to 4 and pick 2
  Greek: the request is short by 2. Pick those 2 before the raise, send `[]` after it, and it's short by 4.

## Rules that must always hold
1. Each unit that a customer asks for counts as demand exactly once, for the product they first asked for.
2. Stock comes off the product that actually left, and never goes below zero.
3. A refused substitute is available again only if it came back unopened and in time, and then only once.
4. A customer is never sent more than they asked for, apart from replacing what they refused. So
   they never hold more than that, and no unit is both kept and returned.
5. A corrected order stocks each product for the customers who asked for it, and never for those who got it instead.
6. Each unit that a customer went without is blamed on exactly one shortage: the one that began its chain.
7. Nobody sees or changes a depot that they don't work at.
8. Every substitute is put down to exactly one shortage, and no missing unit is counted twice, however
   often its substitutes are refused and replaced.
9. A shortage is never blamed for more units than it took from a shelf.
10. A shelf that's found empty, by a round or by a count, is listed under each shortage whose
    substitutes it's still missing, once for each unit.
11. Each ordered unit is exactly one of outstanding, received and closed. It reaches the shelf at most
    once, even when workers race or send a receipt again.
12. Placing what the corrected order advises brings that advice to zero, and receiving it doesn't bring
    the advice back.
13. Placing or closing a supplier order never changes stock, demand or which shortage is blamed.
14. A request counts at its latest quantity, however often a correction is sent.
15. A correction never moves stock. An answer moves none either, and changes no blame.
16. A request is never short by more than its latest quantity.

## Other rules
- A buyer sets each product's time limit. It starts at the pick, and the limit that applies is the
  substitute's, as it was at that moment.
- The service's clock is the one that counts. A return that's recorded late is late, so it's written
  off. Nothing can be backdated, and a depot's history can't be imported.
- A pick of more than the books show is refused, so the picker counts the shelf first.
- Only a request's quantity can be corrected, so it stays in the same report periods. `first_units` is
  always the quantity that was first recorded.
- What a customer holds includes substitutes, and a pick that hasn't been answered.
- A request that's corrected to 0 is still listed, and its order can't ask for that product again. It
  can still have an empty round, which ends its wait like any other.
- A corrected order is the fewest whole cases that bring `available` + `on_order` − `waiting` up to the
  demand of `lead_days` + `cover_days`, at the period's rate. The uncorrected order does the same at
  the rate of the outflow, so it too buys for customers who are waiting.
- A request is waiting until its first round, even an empty one, and neither a refusal nor a correction
  renews that. One that's older than the report's period isn't counted.
- An item of a supplier order is due after its product's lead time, as it was when the order was placed.
  It's overdue from that very instant, and stays on order until it's received or closed.
- A supplier order is for whole cases, at the case size when it's placed. A receipt needn't be.
- Each item of a receipt is a delivery in every way. An ordinary delivery never counts against an order.
- A supplier order can't be changed or reopened, and its `ref` is never free again.
- Where a supplier order or a receipt has several faults, an unknown product is reported first, and a
  used `ref` before a broken case.
- A `lead_days` or a closing `sku` that's null gets 400, so that a slip can't close a whole order.
- `?open=false` lists every supplier order, as leaving it out does.
- The days before a depot began count as days of no demand.
- A report's period ends now, and each of its days is 24 hours. What's exactly that old is left out.
- A shortage has emptied another shelf when that shelf runs out while units that left it as
  substitutes haven't been made good.
- A round is taken as all that the picker could find, even if they sent it in parts.
- After each round, a request is short by its quantity at that time, less the units of that product which
  the customer holds, plus any shortfall that has ended. If it was already short by more, that stands. An
  answer or a raise alone changes no shortfall, and the units that a round adds count in the reports from
  the time of that round.
- Shortfall has ended if the product itself filled it before a raise. It stays in the reports, but neither
  covers the added units nor takes their substitutes. The product fills the last units that have no
  substitute. If the customer refuses it after all, those units are open again, and aren't counted twice.
- When a request is lowered, each round is judged by the lesser of the new quantity and the one that it
  had. So a round that came before a raise never becomes short of the added units.
- Of a lowered request's units that no held substitute fills, the latest round's go first: the product's
  own shortage, and then the others, last blamed first. They leave every report period.
- Such a unit, if it was blamed on another shortage, is owed to its shelf again, ahead of the others. That's
  unless the shelf has gained any stock since that round, by a delivery, a count or a restock.
- A round shows that the requested product's shelf has run out if it finds less of it than the customer
  has yet to get, or adds to the request's shortfall. It doesn't correct the books, which takes a count.
- A count of zero is the shelf running out, just as a pick of its last unit is.
- A shelf that stays empty is listed once, when it first runs out, so rule 10 holds for a period that
  reaches back that far. After that the link only shows while the shelf's own customers go without for
  lack of those units.
- Where several shortages drew on one shelf, the one that drew first is blamed first, and is made
  good first.
- A delivery, even one that was coming anyway, makes good what substitutes took, unit for unit. So
  does a count that finds more. A restocked substitute only makes good what was taken in place of the
  same product, for the same shortage.
- A substitute that's back before its own shelf runs out isn't in `units_taken`, whatever happens to
  other shelves meanwhile. One that comes back later stays there, and counts again if it's picked again
  and the shelf runs out again.
- Where one pick was for several shortages, its last units are the first to be refused or come back.
- Substitutes fill a request's shortfall in the order that its rounds added to it. Of one round's
  units, the product's own shortage comes first, and then the others in order. A substitute that the
  customer still holds fills the earliest unit of its cause, and a later round skips those, so a
  replacement is for the same shortage as what it replaces.
- What an earlier release recorded stays as it is, even a substitute that it put down to no shortage.
  An older request follows today's rules from its next round, or when it's next lowered. So rule 16 leaves
  out one that an earlier release lowered.
- The worst shortage is the one with the most `knock_on_units`, then the most units taken, and then
  the last `sku`. Its links are in the order that they began within the period.
- A chain that comes back to its first product counts as that product's own shortage.
- A customer may also refuse the product that they asked for, and the same rule for returns applies.
- A pick counts as kept until it's answered. `kept` can be lowered at any time. Any later round, even an
  empty one, ends the time to raise it. Raising it doesn't bring back shortfall that a lowering took.
  The first release recorded no rounds, so its picks go by the rounds that the upgrade inferred.
- A return at the very instant of its deadline is in time.
- A return that's both opened and late is reported as opened.
- Each depot counts its request and pick ids in its own range of ten billion, so they say nothing of
  other depots' work. The range does show about how many depots were opened before it.
