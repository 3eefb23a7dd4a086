// Keeps count of what a stall is charged for and what it's owed. Over all of a stall's deliveries:
//
//     cups ordered = cups charged + chargeable cups owed + cups given up
//     cups charged = sound cups   + free cups owed       + cups credited
//
// Each function here claims that it moves both sides of those by the same amount. Cups that are on
// their way are taken to be sound until they're counted, so that a later round doesn't send them
// too.
import json { Json }
import sql { Row }
import ./sharing { Load }
import ./units { Cups, DayCups }

// The cups that a stall is still waiting for. The free ones replace cups that it has been billed
// for. The chargeable ones were ordered and never billed, so they're billed when they arrive sound.
// `given_up` is the total of the chargeable ones that it has chosen to do without, and `credited`
// is that of the free ones whose price it gets back.
pub data Owed { free: Size, chargeable: Size, given_up: Size = 0, credited: Size = 0 }

pub Owed is Row {
  free as "owed_free"
  chargeable as "owed_chargeable"
  given_up as "cups_given_up"
  credited as "cups_credited"
}

spec fn uncharged(owed: Owed) -> Int { owed.chargeable + owed.given_up }

// A correction only takes back cups that were given up once no chargeable ones are left to cancel.
spec fn keeps_given_up(before: Owed, after: Owed) -> Bool {
  after.given_up == min(before.given_up, uncharged(after))
}

// What became of one order line. `sound` and `broken` are none until they've been counted, and
// `billed` is none until the delivery is on a bill.
pub data Delivery {
  ordered: DayCups,
  load: Load,
  sound: DayCups? = none,
  broken: DayCups? = none,
  billed: DayCups? = none,
  credited: DayCups = 0,
}
  where if billed is some(cups) {
    sound is some(counted) and credited <= cups and counted <= cups - credited + load.free_makeup
  } else {
    credited == 0
  }

pub Delivery is Row

fn Delivery.assumed_sound(self) -> Int { @sound else @load.total() }

// The cups that the stall has been billed for, or would be billed for now.
pub fn Delivery.charged(self) -> Int {
  claim if @billed is some(cups) { result == cups }

  // Only sound cups are charged for, and the first of those are the free replacements.
  claim if @billed is none and @sound is some(cups) {
    result >= 0 and result + min(cups, @load.free_makeup) == cups
  }

  @billed else max(@assumed_sound() - @load.free_makeup, 0)
}

// The cups that the stall was billed for, and wouldn't be by the count now.
pub spec fn billed_and_lost(delivery: Delivery) -> Int {
  billed = delivery.billed else return 0
  billed - ((delivery.sound else 0) - sound_replacements(delivery))
}

spec fn sound_replacements(delivery: Delivery) -> Int {
  min(delivery.sound else 0, delivery.load.free_makeup)
}

pub fn Delivery.room_for_credit(self) -> DayCups {
  claim result == billed_and_lost(self) - @credited

  billed = @billed else return 0
  billed - max(@assumed_sound() - @load.free_makeup, 0) - @credited
}

// What the delivery adds to each kind of cups owed. It's negative where it makes cups up.
spec fn adds_free(delivery: Delivery) -> Int {
  delivery.charged() - delivery.assumed_sound() - delivery.credited
}

spec fn adds_chargeable(delivery: Delivery) -> Int { delivery.ordered - delivery.charged() }

pub fn send(edit owed: Owed, ordered: DayCups, load: Load) -> Delivery {
  require load.share <= ordered
  require load.free_makeup <= owed.free and load.chargeable_makeup <= owed.chargeable
  claim result == Delivery { ordered, load }
  claim owed.free == old owed.free + adds_free(result)
  claim owed.chargeable == old owed.chargeable + adds_chargeable(result)
  claim owed.given_up == old owed.given_up and owed.credited == old owed.credited

  owed.free -= load.free_makeup
  owed.chargeable += ordered - load.share - load.chargeable_makeup
  Delivery { ordered, load }
}

// Cups that are neither sound nor broken never arrived.
pub data Count { sound: DayCups, broken: DayCups }
pub Count is Json

// Who is counting. A carrier's `days_after` is from the delivery's date to today.
pub type Counter = office | carrier(days_after: Int)

const max_days_to_recount = 14

pub type Refusal =
  | count_closed
  | more_than_sent
  | more_than_billed
  | already_credited
  | already_made_up
  | already_counted
  | more_than_owed

// Records a delivery's count, in place of any earlier one.
pub fn record(edit owed: Owed, edit delivery: Delivery, count: Count, by: Counter) {
  // Three groups of claims define this function. The first says when a count is taken.

  // A billed delivery is closed to carriers after its 14th day, whatever their numbers.
  spec is_closed = (old delivery).billed is not none and by is :carrier(days) and days > 14
  spec fits_load = count.sound + count.broken <= (old delivery).load.total()

  // Cups that a higher count finds are no longer owed. Those are free cups after the bill or up to
  // the free replacements, and otherwise chargeable ones, which may have been given up.
  spec lost = (old delivery).assumed_sound() - count.sound
  spec free_cups = (old delivery).load.free_makeup
  spec free_found = if (old delivery).billed is not none {
    -lost
  } else {
    min(count.sound, free_cups) - min((old delivery).assumed_sound(), free_cups)
  }

  // A count that's open and fits is taken, unless it goes beyond the bill less its credits, or
  // finds more cups than are left to cancel. Only a higher count can do either.
  claim succeeds
    == (not is_closed
      and fits_load
      and count.sound <= (delivery.billed else count.sound) - delivery.credited + free_cups
      and free_found <= old owed.free
      and -lost - free_found <= uncharged(old owed))

  // The second says what a refusal does. One for finding credited cups says so, even if they're no
  // longer owed either.
  claim if fails { owed == old owed and delivery == old delivery }
  claim (fails Refusal.count_closed) == is_closed
  claim (fails Refusal.already_credited)
    == (not is_closed
      and fits_load
      and delivery.billed is some(billed)
      and billed - delivery.credited < count.sound - free_cups <= billed)

  // The third says what a count changes: the delivery's two numbers, and the cups owed to match.
  claim if succeeds {
    delivery == Delivery { ..old delivery, sound: count.sound, broken: count.broken }
  }

  claim owed.free - adds_free(delivery) == old owed.free - adds_free(old delivery)
  claim uncharged(owed) - adds_chargeable(delivery)
    == uncharged(old owed) - adds_chargeable(old delivery)
  claim keeps_given_up(old owed, owed) and owed.credited == old owed.credited

  // The rest only follow from those. They're kept because they say what a stall relies on without
  // `adds_free` or `adds_chargeable`, and so would catch a slip in the ledger's equations.

  // Each cup that's lost is owed, and a loss leaves the cups given up as they were.
  claim if succeeds {
    owed.free + uncharged(owed) == old owed.free + uncharged(old owed) + lost
  }

  claim if lost >= 0 { owed.given_up == old owed.given_up }

  // A lost cup is owed free if it was billed, or if it was a free replacement.
  claim if succeeds and delivery.billed is not none { owed.free == old owed.free + lost }
  claim if succeeds and (old delivery).sound is none and delivery.billed is none {
    owed.free == old owed.free + max(free_cups - count.sound, 0)
  }

  if delivery.billed is not none and by is :carrier(days) and days > max_days_to_recount {
    fail Refusal.count_closed
  }

  if count.sound + count.broken > delivery.load.total() { fail Refusal.more_than_sent }

  // Bills and credits are final, so cups that turn up after them could never be charged for.
  if delivery.billed is some(billed) {
    billable = count.sound - delivery.load.free_makeup
    if billable > billed { fail Refusal.more_than_billed }
    if billable > billed - delivery.credited { fail Refusal.already_credited }
  }

  counted = Delivery { ..delivery, sound: count.sound, broken: count.broken }
  more_sound = counted.assumed_sound() - delivery.assumed_sound()
  more_charged = counted.charged() - delivery.charged()
  owed.rebalance_or_refuse(more_charged - more_sound, -more_charged)
  delivery = counted
}

// Undoes `send`.
pub fn recall(edit owed: Owed, delivery: Delivery) {
  claim if fails { owed == old owed }
  claim if succeeds {
    delivery.sound is none
      and owed.free == old owed.free - adds_free(delivery)
      and uncharged(owed) == uncharged(old owed) - adds_chargeable(delivery)
  }

  claim keeps_given_up(old owed, owed) and owed.credited == old owed.credited

  // It's only refused after a count, or if the shortage that it left has been made up.
  claim succeeds == (delivery.sound is none and adds_chargeable(delivery) <= uncharged(old owed))

  if delivery.sound is not none { fail Refusal.already_counted }
  load = delivery.load
  owed.rebalance_or_refuse(load.free_makeup, load.share + load.chargeable_makeup - delivery.ordered)
}

// Gives up cups that the stall would otherwise be sent and billed for.
pub fn decline(edit owed: Owed, cups: Size) {
  claim succeeds == (cups <= old owed.chargeable)
  claim if fails { owed == old owed }
  claim if succeeds { owed.given_up == old owed.given_up + cups }
  claim uncharged(owed) == uncharged(old owed)

  // Nothing that has been paid for is given up.
  claim owed.free == old owed.free and owed.credited == old owed.credited

  if cups > owed.chargeable { fail Refusal.more_than_owed }
  owed.chargeable -= cups
  owed.given_up += cups
}

// Gives up the chargeable cups above the stall's limit, if it has set one.
pub fn carry_over(edit owed: Owed, limit: Cups?) {
  claim if limit is some(cups) {
    owed.chargeable == min(old owed.chargeable, cups)
  } else {
    owed == old owed
  }

  claim uncharged(owed) == uncharged(old owed)

  // Nothing that has been paid for is given up.
  claim owed.free == old owed.free and owed.credited == old owed.credited

  if limit is some(cups) and owed.chargeable > cups {
    owed.given_up += owed.chargeable - cups
    owed.chargeable = cups
  }
}

// Settles free cups in money. `billing.credit` says which deliveries they're credited against.
pub fn credit(edit owed: Owed, cups: Size) {
  claim succeeds == (cups <= old owed.free)
  claim if fails { owed == old owed }
  claim if succeeds { owed.credited == old owed.credited + cups }
  claim owed.free + owed.credited == old owed.free + old owed.credited
  claim owed.chargeable == old owed.chargeable and owed.given_up == old owed.given_up

  if cups > owed.free { fail Refusal.more_than_owed }
  owed.free -= cups
  owed.credited += cups
}

// What it means for a stall that its cups owed are the sum of what all of its deliveries add.
pub proof fn nothing_is_lost_or_overcharged(owed: Owed, deliveries: [Delivery]) {
  require owed.free == deliveries.sum(each => adds_free(each))
  require uncharged(owed) == deliveries.sum(each => adds_chargeable(each))
  require owed.credited == deliveries.sum(each => each.credited)

  // Each cup that it ordered has arrived sound, is on its way, is owed, or was given up or
  // credited.
  spec ordered = deliveries.sum(each => each.ordered)
  claim ordered
    == deliveries.sum(each => each.sound else each.load.total())
      + owed.free
      + owed.chargeable
      + owed.given_up
      + owed.credited

  // It's never billed for more than it ordered, however often the same cups are replaced, and no
  // cup is both billed and given up.
  claim deliveries.sum(each => each.billed else 0) + owed.given_up <= ordered

  // No cup that it lost is both credited and replaced, or either of those twice.
  claim owed.credited + deliveries.sum(each => sound_replacements(each))
    <= deliveries.sum(each => billed_and_lost(each))

  // Its deliveries have room to credit all of the free cups that it's owed.
  claim owed.free <= deliveries.sum(each => each.room_for_credit())

  prove ordered == deliveries.sum(each => each.charged()) + uncharged(owed)

  // Each free cup that's sent, counted or not, is no longer owed, which leaves the rest of the
  // loss.
  prove every each in deliveries {
    adds_free(each) + each.credited + sound_replacements(each) <= billed_and_lost(each)
  }

  prove deliveries.sum(each => adds_free(each) + each.credited + sound_replacements(each))
    <= deliveries.sum(each => billed_and_lost(each))
}

// Adds cups owed of each kind, or cancels them where a number is negative. If it cancels more
// chargeable cups than are owed, it takes the rest back from those that were given up. It refuses
// if there are too few of either kind left to cancel.
fn Owed.rebalance_or_refuse(edit self, more_free: Int, more_chargeable: Int) {
  taken_back = max(-more_chargeable - @chargeable, 0)
  if @free + more_free < 0 or taken_back > @given_up { fail Refusal.already_made_up }
  @free += more_free
  @chargeable += more_chargeable + taken_back
  @given_up -= taken_back
}
