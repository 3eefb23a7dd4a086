// Makes up steps for the model, takes them on the server, and compares the two.
import json
import random { Rng }
import server/scenarios { Reply, TestClient }
import ./model { Expected, Kind, Model, Step, date_of }
import ./scenes { TestStall, office }
import ./units { Money }

// ## Random steps

// Some days have no order, and some have more than the stall can store.
pub fn any_pattern(edit rng: Rng, stall: Int) -> Step {
  :set_pattern(stall, List.filled_by(7, _ => [0, 5, 10, 10, 17, 30][rng.below(6)]))
}

// Something that a stall says, or a new price. Its date may have passed.
pub fn any_order(edit rng: Rng, model: Model) -> Step {
  stall = rng.below(3)
  (day, kind) = (model.today + [-1, 0, 0, 0, 1, 2][rng.below(6)], Kind.all[rng.below(2)])
  first = rng.choice(model.pauses_of(stall)) else day
  match rng.below(13) {
    0 => any_pattern(edit rng, stall)
    1 => :set_price(stall, rng.below(300))
    2 => :set_storage(stall, rng.below(45))
    3 | 4 => :unadjust(stall, kind, day)
    5 => :pause(stall, day, if rng.below(6) == 0 { none } else { day + rng.below(4) })
    6 => :pause(stall, first, max(first, day))
    7 => :unpause(stall, first)
    8 => :set_carry_over(stall, if rng.below(3) == 0 { none } else { 4 * rng.below(3) })
    else => :adjust(stall, kind, day, rng.below(25))
  }
}

// It may begin tomorrow, or before the first day. There are few prices, so that some are repeated.
pub fn any_correction(edit rng: Rng, model: Model) -> Step {
  days_back = [-1, 0, 1, 2, 5, 10, 30][rng.below(7)]
  :correct_price(rng.below(3), [0, 85, 150, 850][rng.below(4)], model.today - days_back)
}

// Counts a delivery, or counts it again, with a few more or fewer sound cups. Now and then nearly
// all of them break, and more often if some are free.
pub fn any_count(edit rng: Rng, delivery: model.Delivery) -> Step {
  sound = if rng.below(if delivery.free > 0 { 4 } else { 10 }) == 0 {
    rng.below(3)
  } else {
    max(delivery.arrived() + 2 - rng.below(9), 0)
  }

  broken = max(delivery.sent() - sound, 0) / 2
  :count(delivery.stall, delivery.day, sound, broken, model.Counter.all[rng.below(2)])
}

// The office may hold cups back, so that the orders, their excesses or the makeup cups run short.
pub fn any_round(edit rng: Rng, model: Model) -> Step {
  match rng.below(8) {
    0 => :send(rng.below(model.ordered_today() + 1))
    1 | 2 => :send(model.ordered_today() + rng.below(8))
    3 => :send(max(model.ordered_today() - rng.below(8), 0))
    4 => :send(model.ordered_today() + [0, 1, 2].sum(stall => model.owed(stall).0) / 2)
    else => :send(none)
  }
}

// Settles some of what a stall is owed, or all of it, or one cup too many.
pub fn any_settlement(edit rng: Rng, model: Model) -> Step {
  stall = rng.below(3)
  (free, chargeable) = model.owed(stall)
  if rng.below(if free > 0 { 2 } else { 10 }) == 0 {
    :credit(stall, any_part(edit rng, free))
  } else {
    :decline(stall, any_part(edit rng, chargeable))
  }
}

fn any_part(edit rng: Rng, cups: Int) -> Int { [rng.below(cups + 1), cups, cups + 1][rng.below(3)] }

// It may be this week's, or one that has been billed.
pub fn any_bill(edit rng: Rng, model: Model) -> Step { :bill(7 * rng.below(model.today / 7 + 1)) }

// ## Taking them

pub data Callers { stalls: List<TestStall>, carrier: TestClient }

pub fn add_callers() -> Callers {
  stalls = model.names.map(name => scenes.add_stall(name, storage: 25))
  Callers { stalls, carrier: scenes.add_account("cal", "carrier") }
}

pub fn take_step(callers: Callers, today: Int, step: Step) -> Reply {
  stalls = callers.stalls
  match step {
    :set_pattern(stall, cups) => stalls[stall].put("pattern", model.pattern_json(cups))
    :set_price(stall, cents) => scenes.set_price(stalls[stall], Money.units(cents))
    :correct_price(stall, cents, from) => office().post(
      "/stalls/{stalls[stall].id}/price-corrections",
      json.object().put("price", Money.units(cents)).put("from", date_of(from)).finish(),
    )
    :set_storage(stall, cups) =>
      stalls[stall].put("storage", json.object().put("storage", cups).finish())
    :set_carry_over(stall, some(cups)) => stalls[stall].put("carry-over", cups_json(cups))
    :set_carry_over(stall, none) => stalls[stall].delete("carry-over")
    :adjust(stall, kind, day, cups) =>
      stalls[stall].put("{kind.name}/{date_of(day)}", cups_json(cups))
    :unadjust(stall, kind, day) => stalls[stall].delete("{kind.name}/{date_of(day)}")
    :pause(stall, first, last) => stalls[stall].put(
      "pauses/{date_of(first)}",
      json.object().put("last_day", last.map(day => date_of(day))).finish(),
    )
    :unpause(stall, first) => stalls[stall].delete("pauses/{date_of(first)}")
    :fire(cups) => scenes.fire(cups)
    :take_stock(cups) => office().put("/stock", cups_json(cups))
    :send(at_most) => office()
      .post("/rounds", json.object().put("date", date_of(today)).put("at_most", at_most).finish())
    :recall => office().delete("/rounds/{date_of(today)}")
    :count(stall, day, sound, broken, by) => {
      counter = if by is :carrier { callers.carrier } else { office() }
      scenes.count_cups("{date_of(day)}", stalls[stall], sound, broken, by: counter)
    }
    :decline(stall, cups) => scenes.decline(stalls[stall], cups)
    :credit(stall, cups) => scenes.credit(stalls[stall], cups)
    :bill(monday) => scenes.bill("{date_of(monday)}")
  }
}

fn TestStall.put(self, part: Str, body: Str) -> Reply { @keeper.put("/stalls/{@id}/{part}", body) }
fn TestStall.delete(self, part: Str) -> Reply { @keeper.delete("/stalls/{@id}/{part}") }
fn cups_json(cups: Int) -> Text { json.object().put("cups", cups).finish() }

// ## Comparing the server with the model

pub fn agrees(reply: Reply, expected: Expected) -> Bool { as_replied(reply, expected) == expected }

// Puts the server's status and body in place of the model's, so that a failure can print both.
fn as_replied(reply: Reply, expected: Expected) -> Expected {
  Expected { ..expected, status: reply.status(), body: expected.body.map(_ => reply.body) }
}

// Takes a step that the model has taken, and expects the model's reply.
pub fn check_step(callers: Callers, expected: Expected) {
  reply = take_step(callers, expected.day, expected.step)
  expect as_replied(reply, expected) == expected
}

// Expects the model's pages for this stall, or else for the office.
pub fn check_pages(callers: Callers, model: Model, viewer: Int?) {
  client = viewer.map(stall => callers.stalls[stall].keeper) else office()
  for (path, body) in model.pages(viewer) { expect (path, client.get(path).body) == (path, body) }
}
