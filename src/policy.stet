// The rules for what to order from a supplier each evening. Every list of numbers here has one
// entry for each of the supplier's items, and a policy has one such list for each season. A
// position is an item's stock on hand and on order, less back orders.
import ./catalog { CaseSize, Item, Positive, Supplier }
import ./minimum { Spare, exact_value, fill_out, is_filled_out, order_value }
import ./stock { Count }

pub type Method =
  // An item that's below its level is ordered in lots of a fixed number of cases.
  | reorder_point(lots: List<List<Positive>>)
  // Every so many days, each item is topped up to its level.
  | periodic(interval: Positive)
  // When any item is below its level, every item is topped up to its level plus its gap, and then
  // the order is filled out to the supplier's minimum.
  | joint(gaps: List<List<Count>>)

pub table Kind  | title: Str {
  reorder_point | "Fixed reorder point"
  periodic      | "Periodic top-up"
  joint         | "Joint order"
}

pub fn Method.kind(self) -> Kind {
  match self {
    :reorder_point(_) => :reorder_point
    :periodic(_) => :periodic
    :joint(_) => :joint
  }
}

// What the buyer counts stock levels in.
pub type Measure = units | cases

// The units in each one that's counted.
pub fn Measure.step(self, item: Item) -> CaseSize {
  if self is :cases { item.case_size } else { 1 }
}

// By season, and then by item.
pub type Levels = List<List<Count>>

pub data Policy { method: Method, levels: Levels }

pub spec fn Policy.level(self, season: Int, index: Int) -> Int {
  @levels.get(season)?.get(index) else 0
}

// What a joint order tops up to. The other kinds only have the one level.
pub spec fn Policy.top_up(self, season: Int, index: Int) -> Int {
  @level(season, index)
    + if @method is :joint(gaps) { gaps.get(season)?.get(index) else 0 } else { 0 }
}

pub spec fn Policy.is_in_whole_cases(self, items: [Item]) -> Bool {
  every s in 0..@levels.size {
    every i, item in items {
      @level(s, i) % item.case_size == 0 and @top_up(s, i) % item.case_size == 0
    }
  }
}

// They're the same, apart from a joint order's gaps, which may differ by less than a case.
pub spec fn is_within_a_case(a: Method, b: Method, items: [Item]) -> Bool {
  if a is :joint(gaps) and b is :joint(others) {
    every s, row in gaps {
      every i, item in items {
        ((row.get(i) else 0) - (others.get(s)?.get(i) else 0)).abs() < item.case_size
      }
    }
  } else {
    a == b
  }
}

fn round_up_to_cases(
  items: [Item],
  seasons: Size,
  units: fn(Size, Size) -> Int,
) -> List<List<Count>> {
  List.filled_by(
    seasons,
    s => List.filled_by(items.size, i => Count(units(s, i).round_up(items[i].case_size))),
  )
}

// Rounds each reorder point and each top-up level up to whole cases. That makes another policy,
// which orders on other days, and so may serve an item worse.
pub fn Policy.in_whole_cases(self, items: [Item]) -> Policy {
  claim result.is_in_whole_cases(items) and is_within_a_case(result.method, @method, items)
  claim result.levels.size == @levels.size and every s in 0..@levels.size {
    every i, item in items {
      0 <= result.level(s, i) - @level(s, i) < item.case_size
        and 0 <= result.top_up(s, i) - @top_up(s, i) < item.case_size
    }
  }

  // A gap that fitted in some number of cases still does.
  claim if result.method is :joint(rounded) and @method is :joint(gaps) {
    every s, row in rounded {
      every i, item in items {
        (row.get(i) else 0)
          <= (gaps.get(s)?.get(i) else 0).ceil_div(item.case_size) * item.case_size
      }
    }
  }

  levels = round_up_to_cases(items, @levels.size, (s, i) => @levels[s][i])
  :joint(gaps) = @method else return Policy { method: @method, levels }

  // A gap is what's left of the top-up level above the rounded reorder point.
  rest = round_up_to_cases(items, @levels.size, (s, i) => @levels[s][i] + gaps[s][i] - levels[s][i])
  Policy { method: :joint(rest), levels }
}

// The fewest whole cases, or whole lots, that bring an item's position up to the policy's goal.
spec fn shortfall(policy: Policy, season: Int, index: Int, item: Item, position: Int) -> Int {
  below = policy.level(season, index) - position
  match policy.method {
    :reorder_point(lots) => {
      lot = lots.get(season)?.get(index) else 1
      max(below, 0).ceil_div(lot * item.case_size) * lot
    }
    :periodic(_) => max(below, 0).ceil_div(item.case_size)
    :joint(gaps) => max(below + (gaps.get(season)?.get(index) else 0), 0).ceil_div(item.case_size)
  }
}

spec fn shortfalls(policy: Policy, season: Int, items: [Item], positions: [Int]) -> [Int] {
  range_list(0, items.size)
    .map(i => shortfall(policy, season, i, items[i], positions.get(i) else 0))
}

spec fn above_levels(policy: Policy, season: Int, positions: [Int]) -> [Int] {
  range_list(0, positions.size).map(i => positions[i] - policy.level(season, i))
}

// Whether the policy orders on this evening. Days are counted from 0.
pub spec fn is_order_due(
  policy: Policy,
  supplier: Supplier,
  season: Int,
  day: Int,
  positions: [Int],
) -> Bool {
  wanted = shortfalls(policy, season, supplier.items, positions)
  is_accepted = exact_value(supplier.items, wanted) >= supplier.minimum.units
  (any spare in above_levels(policy, season, positions) { spare < 0 }) and match policy.method {
    :reorder_point(_) => is_accepted
    :periodic(interval) => day % interval == 0 and is_accepted
    :joint(_) => true
  }
}

// An order that's due has each item's shortfall, and is filled out only if that's under the
// minimum.
pub spec fn is_right_order(
  policy: Policy,
  supplier: Supplier,
  season: Int,
  positions: [Int],
  cases: [Int],
) -> Bool {
  wanted = shortfalls(policy, season, supplier.items, positions)
  if exact_value(supplier.items, wanted) >= supplier.minimum.units { return cases == wanted }
  any spare: List<Spare> {
    spare.map(each => each.units) == above_levels(policy, season, positions)
      and spare.map(each => each.rate) == supplier.items.map(item => item.history.rate(season))
      and is_filled_out(supplier, spare, wanted, cases)
  }
}

// Returns the fewest packs of this size that bring the position up to the goal.
fn packs_to_reach(goal: Int, position: Int, pack_size: Positive) -> Count {
  claim position + result * pack_size >= goal
  claim result == 0 or position + (result - 1) * pack_size < goal

  if position >= goal { 0 } else { (goal - position).ceil_div(pack_size) }
}

fn Policy.cases_wanted(self, season: Size, index: Size, item: Item, position: Int) -> Count {
  claim result == shortfall(self, season, index, item, position)

  level = @levels[season][index]
  match @method {
    :reorder_point(lots) =>
      packs_to_reach(level, position, lots[season][index] * item.case_size) * lots[season][index]
    :periodic(_) => packs_to_reach(level, position, item.case_size)
    :joint(gaps) => packs_to_reach(level + gaps[season][index], position, item.case_size)
  }
}

// Days are counted from 0.
fn Policy.is_review_day(self, day: Size) -> Bool {
  if @method is :periodic(interval) { day % interval == 0 } else { true }
}

// Returns the cases to order this evening for this season, or none if there's no order.
pub fn Policy.order(
  self,
  supplier: Supplier,
  day: Size,
  positions: [Int],
  season: Size,
) -> List<Count>? {
  require positions.size == supplier.items.size and season < @levels.size
  require @levels[season].size == positions.size
  spec items = supplier.items

  // These two claims are the rule.
  claim (result is not none) == is_order_due(self, supplier, season, day, positions)
  claim if result is some(cases) { is_right_order(self, supplier, season, positions, cases) }

  // The rest say what a buyer counts on, without is_order_due or is_right_order, and so they check
  // those. No freight is paid on an empty order.
  claim if result is some(cases) {
    any count in cases { count > 0 }
  }

  // The supplier accepts every order.
  claim if result is some(cases) {
    cases.size == items.size and exact_value(items, cases) >= supplier.minimum.units
  }

  // An order brings every item up to its level.
  claim if result is some(cases) {
    every i in 0..items.size {
      positions[i] + cases[i] * items[i].case_size >= @levels[season][i]
    }
  }

  // What's on its way isn't ordered again.
  spec is_covered = every i in 0..items.size { positions[i] >= @levels[season][i] }
  claim if is_covered { result is none }
  claim if @method is not :joint(_) and result is some(cases) {
    every i in 0..items.size { cases[i] == 0 or positions[i] < @levels[season][i] }
  }

  prove every i in 0..items.size {
    above_levels(self, season, positions)[i] == positions[i] - @levels[season][i]
  }

  if not @is_review_day(day) { return none }
  levels = @levels[season][..]
  if not (any i in 0..positions.size { positions[i] < levels[i] }) { return none }

  var cases =
    List.filled_by(positions.size, i => @cases_wanted(season, i, supplier.items[i], positions[i]))
  prove cases == shortfalls(self, season, items, positions)
  if order_value(supplier.items, cases) < supplier.minimum.units {
    if @method is not :joint(_) { return none }
    spare = List.filled_by(positions.size, i => Spare {
      units: positions[i] - levels[i],
      rate: supplier.items[i].history.rate(season),
    })

    fill_out(supplier, spare, edit cases)
  }

  cases
}
