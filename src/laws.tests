// Laws that hold through random weeks. They don't depend on the model's rules for blame, so they
// can catch a mistake that it shares with the server.
import keys
import random
import server/scenarios
import ./drivers {
  blame, read_all_pages, send_close, send_order, send_receipt, stock_and_links, take_step,
  take_supplier_step,
}
import ./model { Line, Model, skus }
import ./scene { Date, Link, Shortage, StoppedDate, query_texts, with_stopped_clock }

with scenarios
with Keys, keys.KeyChecks = scene.test_keys()
with Date = StoppedDate()

// What each shelf is missing, and for which shortage.
fn loans() -> List<Text> {
  query_texts("""
    select concat_ws(' ', sku, root, via, sum(units)) from loan group by sku, root, via order by 1
    """)
}

test "a substitute that comes straight back changes no shortage's blame" {
  set_time_limit(120s)
  var rng = random.new(each(1, 2, 3))

  with_stopped_clock(crew => {
    var model = Model {}, tries = 0
    for _ in 0..300 {
      take_step(crew, edit model, edit rng)

      // Offer any other product to one of the last few customers, if they're still waiting.
      index = Size.of(model.requests.size - 1 - rng.below(6)) else continue
      (request, sku) = (model.requests[index], skus[rng.below(skus.size)])
      held = model.held(index)
      units = min(request.units - held, model.stock[sku])
      if request.rounds.is_empty() or sku == request.sku or units == 0 { continue }

      // The round itself may add to the shortfall, so let one with no substitute do that first.
      expect crew.try_pick(request.id, []).status() == 201
      expect model.round(index, [])
      before = loans()
      pick = crew.pick(request.id, sku, units)
      _ = crew.answer(pick, kept: 0)
      for _ in 0..units { _ = crew.bring_back(pick, 1, unopened: true) }
      expect loans() == before
      tries += 1
    }

    expect tries >= 10
  })
}

test "a shortage is never blamed for more units than it took from a shelf" {
  set_time_limit(120s)
  var rng = random.new(each(7, 8))

  with_stopped_clock(crew => {
    var model = Model {}, links = List<Link>()
    for step in 1..=300 {
      take_step(crew, edit model, edit rng)
      if step % 10 != 0 { continue }

      links = read_all_pages<Shortage>(crew, "shortages?days=366").flat_map(each => each.emptied)
      for link in links {
        picked = model.picks
          .filter(
            pick => pick.sku == link.sku and model.requests[pick.request].sku == link.in_place_of
          )
          .sum(pick => pick.units)
        blamed = links
          .filter(other => other.sku == link.sku and other.in_place_of == link.in_place_of)
          .sum(other => other.units_taken)
        expect link.units_short <= link.units_taken and blamed <= picked
      }
    }

    expect links.any(link => link.units_short > 0)
  })
}

// The rows behind stock, demand and blame.
fn books() -> List<Text> {
  stock_and_links() + blame() + query_texts("select request::text from request order by 1")
}

test "advice that's placed stays away as it's received, and placing or closing moves nothing" {
  set_time_limit(120s)
  var rng = random.new(each(14, 15))

  with_stopped_clock(crew => {
    var model = Model {}, tries = 0
    for step in 1..=240 {
      take_step(crew, edit model, edit rng)
      if step % 4 == 0 { take_supplier_step(crew, edit model, edit rng) }
      if step % 20 != 0 { continue }

      report = "corrected-order?days={1 + rng.below(8)}&cover_days={1 + rng.below(4)}"
      advice = read_all_pages<Line>(crew, report)
        .filter(line => line.order > 0)
        .map(line => (line.sku, line.order))
      if advice.is_empty() { continue }

      (ref, before_placing) = ("S{model.supplier_orders.size}", books())
      send_order(crew, edit model, ref, advice)
      expect books() == before_placing
      expect read_all_pages<Line>(crew, report).all(line => line.order == 0)

      for (sku, units) in advice {
        send_receipt(crew, edit model, ref, [(copy sku, 1 + rng.below(units))])
        expect read_all_pages<Line>(crew, report).all(line => line.order == 0)
      }

      before_closing = books()
      send_close(crew, edit model, ref, none)
      expect books() == before_closing
      tries += 1
    }

    expect tries >= 5
  })
}
