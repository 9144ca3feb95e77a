# Notes
README.md explains the words that these rules use.

## Rules that must always hold
1. Each unit of a request's latest quantity counts as demand exactly once, for the product that was first
   asked for, however often a correction is sent. A corrected order stocks each product for the customers
   who asked for it, and never for those who got it instead.
2. Stock comes off the product that actually left, and never goes below zero.
3. A refused substitute is available again only if it came back unopened and in time, and then only once.
4. A customer is never sent more than they asked for, apart from replacing what they refused. So
   they never hold more than that, and no unit is both kept and returned.
5. Each unit that a customer went without, and each substitute for it, is put down to exactly one shortage:
   the one that began its chain. No unit counts twice, however often its substitutes are refused and replaced.
6. A request is never short by more than its latest quantity, unless an earlier release last lowered it.
7. A shortage is never blamed for more units than it took from a shelf.
8. A shelf that has run out is listed under each shortage whose substitutes it's still missing, once for
   each unit, in any period that reaches back to when it first ran out without that unit.
9. Each ordered unit is exactly one of outstanding, received and closed. It reaches the shelf at most
   once, even when workers race or send a receipt again.
10. Placing what the corrected order advises brings that advice to zero, and receiving it doesn't bring
    the advice back.
11. A correction moves no stock. An answer, or placing or closing a supplier order, changes no stock, demand
    or blame.
12. Nobody sees or changes a depot that they don't work at.

## Other rules

### Requests, answers and returns
- A request counts in the report periods of when it was recorded, even if it's corrected later.
- A request that's corrected to 0 is still listed, and its order can't ask for that product again. It
  can still have an empty round.
- `kept` can be lowered at any time. Any later round, even an empty one, ends the time to raise it.
- A customer may also refuse the product that they asked for, and the same rule for returns applies.
- A return's time limit starts at the pick, and is the picked product's, as it was at that moment. A return
  at the very instant of its deadline is in time. One that's both opened and late is reported as opened.
- The service's clock is the one that counts. A return that's recorded late is late, so it's written
  off. Nothing can be backdated, and a depot's history can't be imported.
- Each depot counts its request and pick ids in its own range of ten billion, so they say nothing of
  other depots' work. The range does show about how many depots were opened before it.

### Supplier orders
- An order's items are whole cases, and are due after their products' lead times. Both are as they were when
  it was placed, and it can't be changed afterwards. A receipt needn't be whole cases.
- Where an order or a receipt has several faults, an unknown product is reported first, and a used `ref`
  before a broken case.
- A `lead_days` or a closing `sku` that's null gets 400, so that a slip can't close a whole order.
- `?open=false` lists every order, as leaving it out does.

### What a request is short by
- After each round, a request is short by its quantity at that time, less the units of that product which
  the customer holds, plus any shortfall that has ended. If it was already short by more, that stands. The
  units that a round adds count in the reports from the time of that round.
- Shortfall has *ended* if the product itself filled it before the request was raised. It stays in the
  reports, but neither covers the added units nor takes their substitutes. The product fills the last units
  that have no substitute. If the customer refuses it after all, those units are open again, and aren't
  counted twice.
- Shortfall that the product fills only after a raise does cover the added units. Request 2 Greek, send `[]`,
  correct it to 4 and pick 2 Greek: it's short by 2. Pick those 2 before the raise, send `[]` after it, and
  it's short by 4.
- Substitutes fill a request's shortfall in the order that its rounds added to it. Of one round's
  units, the product's own shortage comes first, and then the others in order. A substitute that the
  customer still holds fills the earliest unit of its cause, and a later round skips those, so a
  replacement is for the same shortage as what it replaces.
- Where one pick was for several shortages, its last units are the first to be refused or come back.
- When a request is lowered, each round is judged by the lesser of the new quantity and the one that it
  had. So a round that came before a raise never becomes short of the added units.
- Of a lowered request's units that no held substitute fills, the latest round's go first: the product's
  own shortage, and then the others, last blamed first. They leave every report period.
- Such a unit, if it was blamed on another shortage, is owed to its shelf again, ahead of the others. That's
  unless the shelf has gained any stock since that round, by a delivery, a count or a restock.

### Blame and the reports
- Where several shortages drew on one shelf, the one that drew first is blamed first, and is made
  good first. A restocked substitute only makes good what was taken in place of the same product, for the
  same shortage.
- A substitute that's back before its own shelf runs out isn't in `units_taken`, whatever happens to
  other shelves meanwhile. One that comes back later stays there, and counts again if it's picked again
  and the shelf runs out again.
- In a period that begins after a shelf ran out, its link only shows if the shelf's own customers went
  without for lack of those units.
- A chain that comes back to its first product counts as that product's own shortage.
- The worst shortage is the one with the most `knock_on_units`, then the most units taken, and then
  the last `sku`. Its links are in the order that they began within the period.
- A report's period ends now, and each of its days is 24 hours. What's exactly that old is left out.
