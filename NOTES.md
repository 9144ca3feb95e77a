# Notes

## Open questions
SPEC.md leaves these open. Each has the answer that the service gives today.

- **When does a substitute's time limit start, and who sets it?** A buyer sets it for each product.
  It starts at the pick, and the limit that applies is the substitute's, as it was at that moment.
- **Whose clock counts?** The service's. A return that's recorded late is late, so it's written off.
  Nothing can be backdated, and a depot's history can't be imported.
- **What if a picker holds more than the books show?** The pick is refused, and the picker counts the
  shelf first. The other choice was to let stock go below zero.
- **Can a request be canceled or corrected?** No. Every requested unit counts as demand.
- **How much is a corrected order?** Enough whole cases to cover the coming days at the recent rate of
  demand, less what's available. The service doesn't place orders, so it doesn't know of stock that's
  on its way, and the buyer has to subtract that.
- **When has a shortage emptied another shelf?** When that shelf runs out while units that left it as
  substitutes haven't been made good. It's blamed for no more units than it took.

## Rules that must always hold
1. Each unit that a customer asks for counts as demand exactly once, for the product they first asked for.
2. Stock comes off the product that actually left, and never goes below zero.
3. A refused substitute is available again only if it came back unopened and in time, and then only once.
4. A customer is never sent more than they asked for, apart from replacing what they refused.
5. A corrected order stocks each product for the customers who asked for it, and never for those who got it instead.
6. Each unit that a customer went without is blamed on exactly one shortage: the one that began its chain.
7. Nobody sees or changes a depot that they don't work at.
