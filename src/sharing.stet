// Shares a day's cups among the stalls. The basic parts of the day's orders come first, then their
// excesses, then free replacements, and then the other cups that are owed. Where one of those can't
// be met, it's shared in proportion.
import sql { Row }
import ./ledger { Owed }
import ./units { Cups, DayCups }

// `usual` is the pattern's cups for the day's weekday.
pub data Need { ordered: DayCups, usual: Cups, storage: Cups, owed: Owed }

// What a stall is sent: its share of the day's order, and makeup cups of each kind.
pub data Load { share: DayCups, free_makeup: DayCups, chargeable_makeup: DayCups }
pub Load is Row

pub fn Load.total(self) -> Int { @share + @free_makeup + @chargeable_makeup }

// Returns a load for each need, in the same order.
pub fn share_out(supply: Size, needs: [Need]) -> List<Load> {
  claim result.size == needs.size
  claim result.sum(load => load.total()) <= supply

  // No stall is sent more than it ordered or is owed.
  claim every i in 0..needs.size {
    result[i].share <= needs[i].ordered
      and result[i].free_makeup <= needs[i].owed.free
      and result[i].chargeable_makeup <= needs[i].owed.chargeable
  }

  // Makeup cups never push a delivery beyond the stall's storage.
  claim every i in 0..needs.size {
    if result[i].total() > result[i].share { result[i].total() <= needs[i].storage }
  }

  // Orders get all that there is, up to what they ask.
  claim result.sum(load => load.share) == min(supply, needs.sum(need => need.ordered))

  // Within the basic parts, and then within the excesses, each gets its proportion.
  claim every i in 0..needs.size { is_fair_share(result[i].share, needs[i], supply, needs) }

  // Free replacements get all that the orders leave, up to what fits, and each gets its proportion.
  spec for_free = supply - result.sum(load => load.share)
  spec all_free = needs.sum(need => free_due(need))
  claim result.sum(load => load.free_makeup) == min(for_free, all_free)
  claim every i in 0..needs.size {
    is_fair(result[i].free_makeup, free_due(needs[i]), for_free, all_free)
  }

  // The other cups that are owed share what's left after that, in the same way.
  spec for_chargeable = for_free - result.sum(load => load.free_makeup)
  spec all_chargeable = needs.sum(need => chargeable_due(need))
  claim result.sum(load => load.chargeable_makeup) == min(for_chargeable, all_chargeable)
  claim every i in 0..needs.size {
    is_fair(result[i].chargeable_makeup, chargeable_due(needs[i]), for_chargeable, all_chargeable)
  }

  // A stall that ordered nothing may be shut, so nothing is sent to it.
  claim every i in 0..needs.size {
    if needs[i].ordered == 0 { result[i].total() == 0 }
  }

  // While one stall is sent more than it either stores or usually takes, no other goes short of
  // cups that it ordered and stores or usually takes.
  claim if any i in 0..needs.size { result[i].share > max(needs[i].storage, needs[i].usual) } {
    every i in 0..needs.size {
      result[i].share == needs[i].ordered
        or (result[i].share >= needs[i].storage and result[i].share >= needs[i].usual)
    }
  }

  // No stall's order is cut while anyone is sent makeup cups.
  claim if result.any(load => load.total() > load.share) {
    every i in 0..needs.size { result[i].share == needs[i].ordered }
  }

  // No stall waits for cups that it has paid for and has room for, while makeup cups are sold.
  claim if result.any(load => load.chargeable_makeup > 0) {
    every i in 0..needs.size {
      needs[i].ordered == 0
        or result[i].free_makeup == needs[i].owed.free
        or result[i].share + result[i].free_makeup >= needs[i].storage
    }
  }

  // Cups are only left over once each stall that ordered has all that it's owed or can store.
  claim if result.sum(load => load.total()) < supply {
    every i in 0..needs.size {
      needs[i].ordered == 0
        or result[i].total() >= needs[i].storage
        or result[i].total() == needs[i].ordered + needs[i].owed.free + needs[i].owed.chargeable
    }
  }

  shares = share_orders(supply, needs)
  after_orders = supply - shares.sum()
  free = ration(after_orders, needs.map(need => need.free_that_fits()))
  chargeable = ration(after_orders - free.sum(), needs.map(need => need.chargeable_that_fits()))
  loads = List.filled_by(needs.size, i => Load {
    share: shares[i],
    free_makeup: free[i],
    chargeable_makeup: chargeable[i],
  })

  // These say the claims' sums in terms of the lists that were rationed.
  prove loads.sum(load => load.share) == shares.sum()
  prove loads.sum(load => load.free_makeup) == free.sum()
  prove loads.sum(load => load.chargeable_makeup) == chargeable.sum()
  prove needs.map(need => need.free_that_fits()).sum() == needs.sum(need => free_due(need))
  prove needs.map(need => need.chargeable_that_fits()).sum()
    == needs.sum(need => chargeable_due(need))
  loads
}

// Returns what each need gets for both parts of its order.
fn share_orders(supply: Size, needs: [Need]) -> List<DayCups> {
  claim result.size == needs.size
  claim result.sum() == min(supply, needs.sum(need => need.ordered))
  claim every i in 0..needs.size { result[i] <= needs[i].ordered }
  claim every i in 0..needs.size { is_fair_share(result[i], needs[i], supply, needs) }
  claim if supply >= needs.sum(need => need.ordered) {
    every i in 0..needs.size { result[i] == needs[i].ordered }
  }

  // Every basic part is met, or else no excess is sent.
  claim if supply >= needs.sum(need => basic_due(need)) {
    every i in 0..needs.size { result[i] >= basic_due(needs[i]) }
  } else {
    every i in 0..needs.size { result[i] <= basic_due(needs[i]) }
  }

  basic = ration(supply, needs.map(need => need.basic()))
  excess = ration(supply - basic.sum(), needs.map(need => need.ordered - need.basic()))
  shares = List.filled_by(needs.size, i => DayCups(basic[i] + excess[i]))

  // These say the claims' sums in terms of the lists that were rationed.
  spec all_basic = needs.sum(need => basic_due(need))
  spec all_excess = needs.sum(need => excess_due(need))
  prove needs.map(need => need.basic()).sum() == all_basic
  prove needs.map(need => need.ordered - need.basic()).sum() == all_excess
  prove all_basic + all_excess == needs.sum(need => need.ordered)
  prove shares.sum() == basic.sum() + excess.sum()

  // Either no excess is sent or every basic part is whole, so a share splits back into its parts.
  prove if supply < all_basic {
    every i in 0..needs.size { excess[i] == 0 }
  }

  prove if supply >= all_basic {
    every i in 0..needs.size { basic[i] == basic_due(needs[i]) }
  }

  prove every i in 0..needs.size { min(shares[i], basic_due(needs[i])) == basic[i] }
  prove every i in 0..needs.size { max(shares[i] - basic_due(needs[i]), 0) == excess[i] }
  shares
}

fn Need.basic(self) -> DayCups { min(@ordered, max(@storage, @usual)) }

// Makeup cups only go with an order, since the stall may be shut on any other day.
fn Need.room(self) -> DayCups {
  if @ordered == 0 { 0 } else { max(@storage - @ordered, 0) }
}

fn Need.free_that_fits(self) -> DayCups { min(@owed.free, @room()) }

fn Need.chargeable_that_fits(self) -> DayCups { min(@owed.chargeable, @room() - @free_that_fits()) }

// The cups of an order that are beyond both the stall's storage and its pattern. The claims don't
// call the four functions above, or they'd share any slip in those.
spec fn excess_due(need: Need) -> Int {
  max(min(need.ordered - need.storage, need.ordered - need.usual), 0)
}

spec fn basic_due(need: Need) -> Int { need.ordered - excess_due(need) }

// What a stall would be sent if there were plenty, and it were owed this many cups.
spec fn full_load(need: Need, owed: Int) -> Int {
  if need.ordered == 0 { return 0 }
  max(min(need.ordered + owed, need.storage), need.ordered)
}

spec fn free_due(need: Need) -> Int { full_load(need, need.owed.free) - need.ordered }

spec fn chargeable_due(need: Need) -> Int {
  full_load(need, need.owed.free + need.owed.chargeable) - full_load(need, need.owed.free)
}

// All that was wanted if there's enough, and otherwise less than one cup from the exact proportion.
spec fn is_fair(given: Int, wanted: Int, supply: Int, all_wanted: Int) -> Bool {
  if all_wanted <= supply { return given == wanted }
  (given - 1) * all_wanted < supply * wanted < (given + 1) * all_wanted
}

// A share's first cups are for the basic part, whose proportion no excess affects. The rest are the
// excess's proportion of what the basic parts leave.
spec fn is_fair_share(share: Int, need: Need, supply: Int, needs: [Need]) -> Bool {
  all_basic = needs.sum(each => basic_due(each))
  all_excess = needs.sum(each => excess_due(each))
  for_basic = min(share, basic_due(need))
  is_fair(for_basic, basic_due(need), supply, all_basic)
    and is_fair(share - for_basic, excess_due(need), max(supply - all_basic, 0), all_excess)
}

// The library only apportions decimals.
type WholeCups = Decimal(0)

// The cups that don't divide evenly go to the largest remainders, and to the earlier of a tie.
fn ration(supply: Size, wants: [DayCups]) -> List<DayCups> {
  claim result.size == wants.size
  claim result.sum() == min(supply, wants.sum())
  claim every i in 0..wants.size { result[i] <= min(wants[i], supply) }
  claim every i in 0..wants.size { is_fair(result[i], wants[i], supply, wants.sum()) }

  if wants.sum() <= supply { return wants }
  shares = WholeCups(supply).split_by_weights(wants.map(want => Int(want)))
    else panic("something is wanted")
  shares.map(share => share.units)
}
