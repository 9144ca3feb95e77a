// Runs long, busy weeks on the server and on the model, and compares their reports.
import keys
import random
import server/scenarios
import ./drivers { read_all_pages, rework, send_correction, take_step, take_supplier_step }
import ./model { Line, Model, is_in_period, skus }
import ./scene { Crew, Date, Shortage, StoppedDate, query_texts, with_stopped_clock }

with scenarios
with Keys, keys.KeyChecks = scene.test_keys()
with Date = StoppedDate()

fn compare(crew: Crew, model: Model, days: Int, cover_days: Int, limit: Int) {
  query = "days={days}&limit={limit}"
  expect read_all_pages<Line>(crew, "corrected-order?{query}&cover_days={cover_days}")
    == skus.map(sku => model.line(sku, days, cover_days))
  expect read_all_pages<Shortage>(crew, "shortages?{query}") == model.shortages(days)
}

fn expect_no_request_is_short_by_more_than_it_asks() {
  expect query_texts("""
    select id from request where units < (select sum(units) from shortfall where request_id = request.id)
    """)
    .is_empty()
}

test "the server agrees with a model that follows each unit" {
  set_time_limit(120s)
  var rng = random.new(each(1, 2, 3, 4, 5, 6))

  with_stopped_clock(crew => {
    var model = Model {}
    for step in 1..=440 {
      take_step(crew, edit model, edit rng)
      if step % 10 == 0 {
        compare(crew, model, days: 366, cover_days: 366, limit: 50)
        compare(
          crew,
          model,
          days: 1 + rng.below(8),
          cover_days: 1 + rng.below(14),
          limit: 1 + rng.below(4),
        )
      }
    }

    // The run was busy enough for a shortage to reach a third shelf, and outlasted any short
    // period.
    expect model.effects.any(
      each => each.is_short and each.root != each.via and each.root != each.shelf
    )
    expect not is_in_period(model.requests[0].at, days: 8)
  })
}

test "the server agrees with the model when goods are also ordered, received and closed" {
  set_time_limit(120s)
  var rng = random.new(each(11, 12, 13))

  with_stopped_clock(crew => {
    var model = Model {}, was_partly_overdue = false
    for step in 1..=300 {
      take_step(crew, edit model, edit rng)
      if step % 3 == 0 { take_supplier_step(crew, edit model, edit rng) }
      if step % 6 != 0 { continue }

      compare(
        crew,
        model,
        days: 1 + rng.below(8),
        cover_days: 1 + rng.below(14),
        limit: 2 + rng.below(3),
      )
      if skus.any(sku => 0 < model.overdue(sku) < model.on_order(sku)) { was_partly_overdue = true }
    }

    compare(crew, model, days: 366, cover_days: 366, limit: 50)
    expect was_partly_overdue
      and model.effects.any(each => each.is_short and each.root != each.shelf)
  })
}

test "the server agrees with the model when requests are also corrected, which moves no stock" {
  set_time_limit(120s)
  var rng = random.new(each(16, 17, 18))

  with_stopped_clock(crew => {
    var model = Model {}, statuses = Set<Int>()
    for step in 1..=240 {
      take_step(crew, edit model, edit rng)
      if step % 2 == 0 and not model.requests.is_empty() {
        statuses.add(send_correction(crew, edit model, edit rng))
        expect_no_request_is_short_by_more_than_it_asks()
      }

      if step % 6 == 0 {
        compare(crew, model, days: 1 + rng.below(8), cover_days: 7, limit: 50)
      }
    }

    compare(crew, model, days: 366, cover_days: 366, limit: 50)

    // Some were refused, and some took back units that their rounds had found missing.
    expect statuses == Set.of([200, 409])
    expect model.effects.count(each => each.is_short) < model.last_effect_id
  })
}

test "the server agrees with the model when the same requests are raised and lowered again and again" {
  set_time_limit(120s)
  var rng = random.new(each(21, 22, 23))

  with_stopped_clock(crew => {
    var model = Model {}, times_ended = 0
    for _ in 0..30 {
      for _ in 0..2 { take_step(crew, edit model, edit rng) }
      if model.requests.is_empty() { continue }

      for _ in 0..12 {
        rework(crew, edit model, edit rng)
        expect_no_request_is_short_by_more_than_it_asks()
      }

      if model.unfilled(model.requests.size - 1).any(unit => unit.has_ended) { times_ended += 1 }
      compare(crew, model, days: 366, cover_days: 7, limit: 50)
      for link in model.shortages(366).flat_map(each => each.emptied) {
        expect link.units_short <= link.units_taken
      }
    }

    expect times_ended >= 3
  })
}
