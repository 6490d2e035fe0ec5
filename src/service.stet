// How much of an item's demand was served from the shelf, over a whole run or in one season.
import ./catalog { Percent, Target, Units }
import ./stock { Count, Stock }

// The first `opening` units of demand aren't judged. For a run, that's the opening stock, and for a
// season it's the part of the opening stock that was sold in it.
pub data Service { opening: Count = 0, demanded: Count = 0, from_shelf: Count = 0 }
  where from_shelf >= min(demanded, opening)

// A day's demand, of which `served` came from the shelf, was added to its season and to no other.
// `stock` is the item's books on the night before.
pub spec fn has_counted(
  before: [Service],
  after: [Service],
  season: Int,
  stock: Stock,
  demand: Int,
  served: Int,
) -> Bool {
  opaque

  first_units = min(stock.demanded + demand, stock.opening) - min(stock.demanded, stock.opening)
  after.size == before.size and every s in 0..after.size {
    if s == season {
      after[s].demanded == before[s].demanded + demand
        and after[s].from_shelf == before[s].from_shelf + served
        and after[s].opening == before[s].opening + first_units
    } else {
      after[s] == before[s]
    }
  }
}

// Adds the coming day's demand to its season, given the item's books as they stood last night.
pub fn count_day(edit seasons: List<Service>, season: Size, stock: Stock, demand: Units) {
  claim seasons.size == old seasons.size
  claim has_counted(old seasons, seasons, season, stock, demand, min(demand, stock.next_on_hand()))

  part = seasons[season]
  seasons[season] = Service {
    opening: part.opening + min(demand, max(stock.opening - stock.demanded, 0)),
    demanded: part.demanded + demand,
    from_shelf: part.from_shelf + min(demand, stock.next_on_hand()),
  }
}

// The share of the demand beyond the opening stock that was served from the shelf, or none if there
// was no such demand. It's rounded down, so that a miss never looks like a success.
pub fn Service.share(self) -> Percent? {
  claim (result is none) == (@demanded <= @opening)
  claim if result is some(share) {
    every target: Target { (share >= target) == is_on_target(self, target) }
  }

  if @demanded <= @opening { return none }
  Percent.units(Int(i128(@from_shelf - @opening) * 10_000 / (@demanded - @opening)))
}

// A target's units are hundredths of a percent.
pub spec fn is_on_target(service: Service, target: Target) -> Bool {
  demanded = service.demanded - service.opening
  served = service.from_shelf - service.opening
  demanded <= 0 or served * 100 * 100 >= target.units * demanded
}

pub fn Service.meets(self, target: Target) -> Bool {
  claim result == is_on_target(self, target)

  if @share() is some(share) { share >= target } else { true }
}
