# Reviews

## 2027-01-09, at 018c0a8
**No bug found.** The gaps below follow the rules as they're written, but could hurt a user.

### What was tried, on the running program
- Odd bodies, names, ids, queries and cursors. Strangers, replaced tokens and a worker who has left.
  Keys that were used again, by another worker and on another request.
- 90,000 random steps, from six workers at once in each of 60 depots. No reply was a 5xx, and demand,
  stock, outflow and the order agreed with the requests, picks and ledgers, read a page at a time.
- Two copies, one of them killed 12 times while busy, with each lost call sent again. All of the 1,608
  requests, with their corrections, rounds and returns, counted once.
- Returns on each side of a real one-minute limit, after the product's limit had been raised.
- An upgrade from the first release, with 25 busy depots. Stock, demand and the shortages' links were
  unchanged, and random corrections, rounds and returns of the old requests got no 5xx.
- Three depots that each had 3,000 products and 300,000 requests, loaded by SQL with the rules on.
  Writes took about 10 ms or less, and a page of the order 35 ms, or up to 750 ms with `days=366`.

### For the owner to decide, worst first
Each begins with a new depot and empty shelves. In 1 to 4 the corrected order is right.

1. **A mistyped request that has had a round puts later, real substitutes under the wrong shortage.**
   Six plain customers get the last 6 Greek. Request 20 Greek, send `[]`, correct it to 2, and pick the
   last 2 vanilla. Greek is listed as a shortage of its own, 14 short, which emptied vanilla, and plain
   has `knock_on_units` 6. Correct it before the round, and only plain is listed, with 2 and both shelves.
   A line that's corrected to 0 does the same to the next real Greek customer. It can also list a shelf
   that never ran out: of 10 Greek, give 2 for plain, request 100, pick 1 and correct it to 1. Greek is
   "emptied", with 7 left. This is NOTES.md's second open question, and it reaches beyond `units_short`.
2. **A request that was once short hides a new shortage.** Request 2 Greek, and send `[]`. Deliver 4 and
   pick 2 for it, and give the other 2 for plain. Correct the request to 4, and pick the last 2 vanilla.
   Plain has `knock_on_units` 0, and vanilla is put down to Greek's old shortage, which had ended. As a
   new request, the same 2 units give plain 2, with vanilla in its chain. Should a shortfall still stand
   once it has been filled with the product itself?
3. **A second round that finds nothing doesn't list its shelf,** though rule 10 reads as if it would.
   Request 2 Greek, and send `[]`. Deliver 6, give 4 for plain, and send `[]` for the Greek request again,
   since the other 2 can't be found. The list is empty, because that round added to no shortfall.
4. **A mistyped count, or a routine delivery, erases a link for good.** Of 10 Greek, give 6 for plain.
   Count 40, and then the true 4. Request 10 Greek, and pick 4. The list is empty, where without the two
   counts plain has `knock_on_units` 6. Counting 0 and then 4 leaves it 2. Delivering 6 in place of the
   counts, and picking 10 of 12, also gives an empty list. README.md warns only of the delivery.
5. **Ordered goods that are booked as a delivery count twice.** With 8 plain, request and pick 6. Order 4,
   book them as a delivery, and request and pick 2. The advice is 0, where a receipt would leave it at 4.
6. **A new depot's default order is too low.** On its first day, 7 plain that were asked for and not found
   give an order of 7, against 49 with `days=1`. The reply doesn't say that the history is short.
7. **A round that's sent in parts invents a shortage.** Of 10 Greek, give 2 for plain. Request 4 Greek,
   and pick 2 and then 2. Greek is "emptied" and 2 short, with 4 left and its customer served in full.
8. **A mistyped answer can't be put right.** Pick 4, and record `kept` 0 by mistake. `kept` 4 gets 409, and
   a round of 4 more is accepted, so the customer can really be sent 8.
9. **A refusal isn't remembered under its idempotency key.** A round gets 409 `not_enough_stock`. After a
   delivery, the same call with the same key gets 201 and moves stock. That's probably what's wanted, but
   README.md says that a repeat "gets the first reply and moves nothing", which holds only after a success.

## 2027-01-09, second review, at 8844ede
**One bug found.** The nine gaps above still stand, since the code hasn't changed.

### Bug: a depot that opens beside busy ones can't get its corrected order
**Input.** Use Postgres 15 as `stet run` starts it, with autovacuum on. Every step was a call to the API.
1. Open three depots, each with 200 products in stock. Give each 103,000 requests for 1 unit of a random
   product, and pick each in full. That's a year at about 280 lines a day.
2. Open a fourth depot with the same products, and record and pick its requests in the same way.
3. As its buyer, send `GET /depots/newtown/corrected-order`.

**The right answer** is 200 with the order, in about a second. An older depot got that in 1.2 s, with five
times as many requests in its period, and this is the report that the service exists to give.

**What the program did.** The wait grows faster than the depot does, until there's no order at all:

| The new depot's requests | Beside 309,000 others | Beside 900,000 others, loaded by SQL |
|-|-|-|
| 5,000 | 5 s | 4 s |
| 10,000 | 14 s | 13 s |
| 15,000 | 504 after 30 s | 29 s |
| 20,000 | 504 after 30 s | 504 after 30 s |

The 504 says "the request took too long". It came again after three idle minutes, after a restart of the
service, and with `days=1`. With `limit=20`, one page took 6 s. The depot's writes stayed quick.

**To see it again,** Postgres must have analyzed the tables before step 2, and not since. Autovacuum leaves
them so until they've grown by a tenth, which for 900,000 requests is 90,000 more. So if you load the older
depots by SQL, run `analyze` before step 2 only. After a manual `analyze`, the same call took 0.1 to 0.7 s.
README.md doesn't say that one is needed.

### What else was tried, where the first review didn't look
- Upgrades from each of the second to the fifth releases, and through all six in turn, with 42,000 random
  calls. Each upgrade left stock, demand, outflow and the shortages as they were, and no reply was a 5xx.
- Upgrades of 900,000 requests, which took 69 s from the first release and 25 s from the second. In the first
  minute after the former, an order with `days=28` got 504 too. It took 0.4 s once autovacuum had run.
- 726 connections to the database cut under 2,800 writes, many of them at the commit, with each failed
  call sent again under its key. Every request, correction, round, return, order and receipt counted once.
- 7,000 readings of the order during 2,000 receipts. None caught a unit between `on_order` and `available`.
- A chain's links on the real clock, 300 times, with names against the alphabet. They kept their order.
- Misspelled, empty and repeated fields in a closing's body. Each got 400.

### For the owner to decide
The corrected order is right in both.

10. **A shelf that's partly refilled, and runs out again, isn't listed again.** Give the last 6 Greek for
    plain. Eight days later deliver 2 Greek, pick them for a Greek customer, and count 0. Greek has just run
    out with 4 units still owed, but the week's list is empty. That follows README.md, which lists each unit
    once. But NOTES.md only excuses rule 10 for a shelf that *stays* empty. Seen in a test with a moved clock.
11. **A substitute that has come back still decides which shortage is blamed.** Of 6 Greek, give 1 for plain,
    2 for cherry and 2 more for plain. The first unit is refused and restocked. Request 4 Greek, and pick the
    last 2. Plain has `knock_on_units` 2 and cherry 0, though cherry's are the oldest units still away. If
    that unit comes back before cherry's pick, cherry has the 2 and heads the list.
