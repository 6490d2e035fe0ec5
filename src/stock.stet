// One item's books during a simulation. Only this module can change them, so the claims on Stock
// hold under every policy.
import ./catalog { CaseSize, Positive, Shortage, Units }

pub type Count = Int where it >= 0

pub type Stock {
  pub readonly case_size: CaseSize,
  pub readonly shortage: Shortage,
  pub readonly opening: Count,

  // Units as they stand now.
  pub readonly on_hand: Count,
  pub readonly on_order: Count = 0,
  pub readonly backordered: Count = 0,

  // Totals since the first day.
  pub readonly cases_ordered: Count = 0,
  pub readonly received: Count = 0,
  pub readonly demanded: Count = 0,
  pub readonly shipped: Count = 0,
  pub readonly from_shelf: Count = 0,  // shipped on the day that they were asked for
  pub readonly lost: Count = 0,

  // A circular calendar of the units that arrive on each of the coming mornings.
  arrivals: List<Count>,
  next_morning: Size = 0,
}
  claim @opening + @received - @shipped == @on_hand
  claim @demanded == @shipped + @backordered + @lost
  claim @from_shelf <= @shipped
  claim if @shortage is :lost { @backordered == 0 } else { @lost == 0 }

  // The first units of demand, up to the opening stock, are always served from the shelf.
  claim @from_shelf >= min(@demanded, @opening)

  // Nobody waits for an item that's on the shelf.
  claim @backordered == 0 or @on_hand == 0

  // Every case that was ordered has arrived, or has a day on which it will.
  claim @cases_ordered * @case_size == @received + @on_order
  claim @on_order == @arrivals.sum()
  claim @next_morning < @arrivals.size

// The units that will arrive this many mornings from now.
pub spec fn Stock.due_in(self, mornings: Int) -> Int {
  if not (1 <= mornings <= @arrivals.size) { return 0 }
  slot = @next_morning + mornings - 1
  @arrivals[if slot < @arrivals.size { slot } else { slot - @arrivals.size }]
}

pub fn Stock.new(
  case_size: CaseSize,
  shortage: Shortage,
  opening: Count,
  longest_wait: Size,
) -> Stock {
  require longest_wait >= 1
  claim result.opening == opening and result.on_hand == opening and result.demanded == 0
  claim result.case_size == case_size and result.shortage == shortage
  claim result.cases_ordered == 0 and result.on_order == 0
  claim every mornings: Positive { result.due_in(mornings) == 0 }

  Stock { case_size, shortage, opening, on_hand: opening, arrivals: List.filled(longest_wait, 0) }
}

// What's left once everything on its way has arrived, and every back order is shipped. Policies
// see this and not the shelf, so that they don't order the same stock twice.
pub fn Stock.position(self) -> Int {
  claim result == @opening + @cases_ordered * @case_size - (@demanded - @lost)

  @on_hand + @on_order - @backordered
}

// What will be on the shelf once the next morning's delivery is in.
pub fn Stock.next_on_hand(self) -> Count {
  @on_hand + max(@arrivals[@next_morning] - @backordered, 0)
}

// Takes in this morning's delivery. Back orders are shipped from it first.
pub fn Stock.receive(edit self) {
  claim @position() == (old self).position()
  claim @demanded == old @demanded and @from_shelf == old @from_shelf
  claim @received == old @received + (old self).due_in(1)
  claim @shipped == old @shipped + min((old self).due_in(1), old @backordered)
  claim every mornings: Positive { @due_in(mornings) == (old self).due_in(mornings + 1) }

  units = replace(edit @arrivals[@next_morning], 0)
  @next_morning = if @next_morning + 1 == @arrivals.size { 0 } else { @next_morning + 1 }
  @on_order -= units
  @received += units

  late = min(units, @backordered)
  @backordered -= late
  @shipped += late
  @on_hand += units - late
}

pub fn Stock.serve(edit self, demand: Units) {
  claim @demanded == old @demanded + demand
  claim @from_shelf == old @from_shelf + min(demand, old @on_hand)
  claim @shipped - old @shipped == @from_shelf - old @from_shelf
  claim every mornings: Positive { @due_in(mornings) == (old self).due_in(mornings) }

  served = min(demand, @on_hand)
  @demanded += demand
  @on_hand -= served
  @shipped += served
  @from_shelf += served

  match @shortage {
    :backorder => @backordered += demand - served
    :lost => @lost += demand - served
  }
}

// With a `wait` of 1, the cases arrive tomorrow morning.
pub fn Stock.order(edit self, cases: Count, wait: Int) {
  require 1 <= wait <= @arrivals.size
  claim @position() == (old self).position() + cases * @case_size
  claim @on_hand == old @on_hand and @demanded == old @demanded and @from_shelf == old @from_shelf
  claim @cases_ordered == old @cases_ordered + cases
  claim every mornings: Positive {
    @due_in(mornings)
      == (old self).due_in(mornings) + if mornings == wait { cases * @case_size } else { 0 }
  }

  units = cases * @case_size
  @arrivals[(@next_morning + wait - 1) % @arrivals.size] += units
  @on_order += units
  @cases_ordered += cases
}
