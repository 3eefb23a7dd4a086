// Sends three random steps at once, over and over. Their replies, and what the server then shows,
// have to be what the plain model gives for some order of the three.
import keys
import random { Rng }
import tasks
import server/scenarios { Reply }
import ./model { Model, Step }
import ./scenes { office, with_server }
import ./trade { any_bill, any_correction, any_count, any_order, any_round, any_settlement }

with scenarios, keys.Keys, keys.KeyChecks = scenes.fake_keys()

const orders: List<List<Int>> = [[0, 1, 2], [0, 2, 1], [1, 0, 2], [1, 2, 0], [2, 0, 1], [2, 1, 0]]

// Counts are of the last few deliveries, so that they often meet each other, a recall or a bill.
fn any_step(edit rng: Rng, model: Model) -> Step {
  match rng.below(13) {
    0 => :fire(rng.below(100))
    1 => :take_stock(rng.below(100))
    2 | 3 => any_order(edit rng, model)
    4 | 5 => if model.rounds.has(model.today) { :recall } else { any_round(edit rng, model) }
    6 => any_bill(edit rng, model)
    7 | 8 => any_settlement(edit rng, model)
    9 => any_correction(edit rng, model)
    else => any_count(edit rng, rng.choice(model.deliveries.last_items(6)) else return :send(none))
  }
}

// Returns what the model could be after these steps, if they're to get these replies.
fn explanations(before: [Model], steps: [Step], replies: [Reply]) -> List<Model> {
  var found = List<Model>()
  for each in before {
    for order in orders {
      var after = copy each
      if order.all(i => trade.agrees(replies[i], after.apply(steps[i]))) {
        found.push_unique(after)
      }
    }
  }

  found
}

// Drops each model that differs from what the server shows.
fn keep_those_shown(edit possible: List<Model>) {
  bills = office().get("/bills")
  ids = List.filled_by(bills.int_at("items.size"), i => bills.int_at("items.{i}.id"))
  var shown = Map<Text, Text>()
  for edit each in possible {
    each.renumber_bills(ids)
    for (path, _) in each.pages(none) {
      if not shown.has(path) { shown[path] = office().get(path).body }
    }
  }

  possible.retain(each => each.pages(none).all(((path, body)) => shown.get(path) == body))
}

test "steps that race have the effect of some order of them" (seed: u64) {
  set_time_limit(5m)
  with_server(() => {
    var rng = random.new(seed), first = Model {}
    callers = trade.add_callers()
    for step in [0, 1, 2].map(stall => Step.set_pattern(stall, List.filled(7, 10))) + [:fire(50)] {
      trade.check_step(callers, first.apply(step))
    }

    // The replies don't show everything, so more than one model may fit them.
    var possible: List<Model> = [first]
    for today in [0, 7, 14, 15] {
      scenes.pass_days(today - possible[0].today)
      for edit each in possible { each.today = today }

      // A day's first race has its round, and its second has last week's bill.
      for race in 0..3 {
        var steps = List.filled_by(3, _ => any_step(edit rng, possible[0]))
        if race == 0 { steps[0] = any_round(edit rng, possible[0]) }
        if race == 1 and today >= 7 { steps[0] = :bill(today / 7 * 7 - 7) }
        replies = tasks.map(steps, step => trade.take_step(callers, today, step))
        possible = explanations(possible, steps, replies)
        statuses = replies.map(reply => reply.status())
        expect (steps, statuses, possible.is_empty()) == (steps, statuses, false)

        keep_those_shown(edit possible)
        expect (steps, possible.is_empty()) == (steps, false)
      }
    }
  })
}
