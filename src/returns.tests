import keys
import tasks
import server/scenarios { move_clock }
import ./scene { Date, StoppedDate, is_conflict, post, with_depot, with_stopped_clock }

with scenarios
with Keys, keys.KeyChecks = scene.test_keys()

test "a refused substitute is restocked only if it's unopened and in time" {
  with_depot(crew => {
    (request, pick) = crew.empty_greek_for_plain(3)
    expect crew.answer(pick, kept: 0).status() == 204
    expect crew.available("greek") == 0

    move_clock(59m)
    expect crew.bring_back(pick, 1, unopened: true).text_at("verdict") == "restocked"
    expect crew.bring_back(pick, 1, unopened: false).text_at("verdict") == "opened"
    move_clock(2m)
    expect crew.bring_back(pick, 1, unopened: true).text_at("verdict") == "late"
    expect crew.available("greek") == 1 and crew.available("plain") == 0

    picks = crew.buyer.get("/depots/north/requests/{request}/picks")
    expect picks.int_at("items.0.restocked") == 1 and picks.int_at("items.0.written_off") == 2
  })
}

test "a return is in time at its deadline, and late a microsecond after it"
    with Date = StoppedDate() {
  minutes = each(1, 60, 366 * 24 * 60)
  with_stopped_clock(crew => {
    _ = scene.put_product(crew.buyer, "greek", return_minutes: minutes)
    crew.deliver("greek", 2)
    request = crew.request("plain", 2)

    // The limit runs from the pick, and not from the request or the refusal.
    Date.advance(5s)
    pick = crew.pick(request, "greek", 2)
    Date.advance(1m * minutes)
    _ = crew.answer(pick, kept: 0)

    expect crew.bring_back(pick, 1, unopened: true).text_at("verdict") == "restocked"
    Date.advance(1us)
    expect crew.bring_back(pick, 1, unopened: true).text_at("verdict") == "late"
    expect crew.available("greek") == 1
  })
}

test "a return that's both opened and late is reported as opened" {
  with_depot(crew => {
    (_, pick) = crew.empty_greek_for_plain(3)
    _ = crew.answer(pick, kept: 0)
    move_clock(2h)
    expect crew.bring_back(pick, 3, unopened: false).text_at("verdict") == "opened"
    expect crew.available("greek") == 0
  })
}

test "the limit is the substitute's own, as it was at the pick" {
  with_depot(crew => {
    _ = scene.put_product(crew.buyer, "greek", return_minutes: 10)
    (_, pick) = crew.empty_greek_for_plain(3)
    _ = crew.answer(pick, kept: 0)
    _ = scene.put_product(crew.buyer, "greek", return_minutes: 600)
    move_clock(11m)
    expect crew.bring_back(pick, 3, unopened: true).text_at("verdict") == "late"
  })
}

test "only refused units come back, and a refusal is final after the next round" {
  with_depot(crew => {
    (request, pick) = crew.empty_greek_for_plain(3)
    expect crew.bring_back(pick, 1, unopened: true).contains("more_than_refused")
    expect crew.answer(pick, kept: 4).contains("more_than_held")
    expect crew.answer(pick, kept: 2).status() == 204
    expect crew.bring_back(pick, 2, unopened: true).contains("more_than_refused")
    expect crew.try_pick(request, []).status() == 201
    expect crew.answer(pick, kept: 3).contains("more_than_held")
    expect crew.answer(pick, kept: 1).status() == 204
    expect post(crew.picker, "/picks/{pick}/returns", `{"units":2}`).status() == 400
    expect crew.bring_back(pick, 2, unopened: true).int_at("available") == 2
    expect crew.answer(pick + 1, kept: 0).status() == 404
  })
}

test "a unit that's returned by two people at once is restocked once" {
  with_depot(crew => {
    (_, pick) = crew.empty_greek_for_plain(3)
    _ = crew.answer(pick, kept: 2)
    statuses = tasks.map_index(2, _ => crew.bring_back(pick, 1, unopened: true).status())
    expect statuses.sorted() == [201, 409] and crew.available("greek") == 1
  })
}

test "refused units can be replaced, and no others" {
  with_depot(crew => {
    (request, pick) = crew.empty_greek_for_plain(3)
    crew.deliver("vanilla", 5)
    _ = crew.answer(pick, kept: 1)
    expect crew.try_pick(request, [("vanilla", 3)]).contains("more_than_wanted")
    expect crew.try_pick(request, [("vanilla", 2)]).status() == 201
  })
}

// ## Answers that are put right

test "an answer can be raised until the next round, for units that are wanted and haven't come back" {
  with_depot(crew => {
    crew.deliver("plain", 10)
    request = crew.request("plain", 4)
    pick = crew.pick(request, "plain", 4)
    for kept in [0, 4] { expect crew.answer(pick, kept).status() == 204 }
    expect crew.try_pick(request, [("plain", 1)]).text_at("code") == "more_than_wanted"
    expect crew.bring_back(pick, 1, unopened: true).text_at("code") == "more_than_refused"

    expect crew.answer(pick, kept: 1).status() == 204
    expect crew.bring_back(pick, 1, unopened: true).status() == 201
    expect is_conflict(crew.answer(pick, kept: 4), "more_than_held")
    expect crew.answer(pick, kept: 2).status() == 204

    crew.correct(request, 2)
    expect is_conflict(crew.answer(pick, kept: 3), "more_than_held")
    crew.correct(request, 4)
    _ = crew.pick(request, "plain", 1)
    expect is_conflict(crew.answer(pick, kept: 3), "more_than_held")
    expect crew.available("plain") == 6
  })
}

test "a unit that's been written off can't be kept" {
  with_depot(crew => {
    (_, pick) = crew.empty_greek_for_plain(3)
    _ = crew.answer(pick, kept: 0)
    _ = crew.bring_back(pick, 1, unopened: false)
    expect is_conflict(crew.answer(pick, kept: 3), "more_than_held")
    expect crew.answer(pick, kept: 2).status() == 204
  })
}

test "of a raised answer, a replacement and a return that come at once, only those that fit go through" {
  first = each(0, 1, 2)
  with_depot(crew => {
    (request, pick) = crew.empty_greek_for_plain(3)
    crew.deliver("vanilla", 3)
    _ = crew.answer(pick, kept: 0)
    statuses = tasks.map_index(3, i => match (first + i) % 3 {
      0 => crew.answer(pick, kept: 3).status()
      1 => crew.try_pick(request, [("vanilla", 3)]).status()
      else => crew.bring_back(pick, 3, unopened: true).status()
    })

    outcome = (statuses.sorted(), crew.available("greek"), crew.available("vanilla"))
    expect outcome == ([204, 409, 409], 0, 3) or outcome == ([201, 201, 409], 3, 0)
  })
}
