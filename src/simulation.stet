// Plays one policy through a scenario, day by day.
import ./catalog { Item, Supplier }
import ./policy { Policy }
import ./scenario { Day, Scenario }
import ./stock { Count, Stock }

// Each list has one entry for each of the supplier's items.
pub type Run {
  pub readonly stocks: List<Stock>,
  pub readonly unit_nights: List<i128>,  // the sum of every day's closing stock
  pub readonly days: Size = 0,
  pub readonly orders: Count = 0,
}
  claim @unit_nights.size == @stocks.size

// Unless the buyer says, an item opens with enough for its average sales over the longest wait.
pub fn opening_stock(supplier: Supplier, item: Item) -> Count {
  item.opening_stock else item.history.sales_over(supplier.longest_wait())
}

pub fn Run.new(supplier: Supplier) -> Run {
  claim result.stocks.size == supplier.items.size and result.days == 0
  claim every stock in result.stocks { stock.demanded == 0 }

  wait = supplier.longest_wait()
  stocks = supplier.items.map(
    item => Stock.new(item.case_size, item.shortage, opening_stock(supplier, item), wait)
  )
  Run { stocks, unit_nights: List.filled(stocks.size, i128(0)) }
}

// Deliveries come in the morning, customers during the day, and orders go out in the evening.
pub fn Run.play_day(edit self, supplier: Supplier, policy: Policy, day: Day) {
  require day.demand.size == @stocks.size
  claim @stocks.size == old @stocks.size and @days == old @days + 1
  claim every i in 0..@stocks.size {
    @stocks[i].demanded == (old @stocks)[i].demanded + day.demand[i]
  }

  for i, edit stock in @stocks {
    stock.receive()
    stock.serve(day.demand[i])
    @unit_nights[i] += stock.on_hand
  }

  if policy.order(supplier, @days, @stocks.map(stock => stock.position())) is some(cases) {
    for i, edit stock in @stocks { stock.order(cases[i], day.wait) }
    @orders += 1
  }

  @days += 1
}

pub spec fn total_demand(days: [Day], index: Int) -> Int {
  days.sum(day => day.demand.get(index) else 0)
}

pub fn play(supplier: Supplier, policy: Policy, scenario: Scenario) -> Run {
  claim result.stocks.size == supplier.items.size and result.days == scenario.days.size

  // Whatever the policy, each item faces all of the scenario's demand and no more.
  claim every i in 0..result.stocks.size {
    result.stocks[i].demanded == total_demand(scenario.days, i)
  }

  var run = Run.new(supplier)
  for day in scenario.days { run.play_day(supplier, policy, day) }
  run
}
