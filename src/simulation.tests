import ./catalog { Amount, Item, Shortage }
import ./samples { item, seasons, supplier }
import ./calendar

test "a week, worked by hand" {
  acme = Supplier { ..supplier([Item { ..item([2]), opening_stock: 5 }]), lead_days: 3 }
  days = [2, 2, 2, 2, 2, 2, 2].map(units => Day { demand: [units], wait: 3 })
  run = play(acme, Policy { method: :reorder_point([[1]]), levels: [[4]] }, Scenario { days })

  // It orders on days 1 and 5, and the shelf closes at 3, 1, 0, 4, 2, 0 and 0.
  stock = run.stocks[0]
  expect (run.orders, run.unit_nights[0]) == (2, 10)
  expect (stock.received, stock.on_order, stock.from_shelf, stock.lost) == (6, 6, 11, 3)
}

test "the opening stock covers the demand during the longest wait, unless it's given" {
  acme = Supplier {
    ..supplier([item([1, 2]), Item { ..item([9]), opening_stock: 0 }]),
    delays: [0, 3],
  }

  days = [1, 2, 2, 1, 90, 2].map(units => Day { demand: [units, 9], wait: 2 })
  expect Run.new(acme, Scenario { days }).stocks.map(stock => stock.on_hand) == [96, 0]
}

// The rest of this file is a slow model of the README's rules, which shares no code with the
// program.
type Small = Int where 0 <= it <= 12
type Few = Int where 1 <= it <= 4
type Kind = reorder_point | periodic | joint

// A unit costs 1, and `pace` units are sold in an average week. A lot doubles as a joint order's
// gap.
data Setup { case_size: Few, shortage: Shortage, opening: Small, level: Small, lot: Few, pace: Few }
data Change { level: Small, lot: Few, pace: Few }
data Shipment { item: Int, units: Int, due: Int }
data Books { shelf: Int, waiting: Int = 0, from_shelf: Int = 0, lost: Int = 0, nights: Int = 0 }

// One unit of demand, beyond its item's opening stock.
data Judged { item: Int, season: Int, is_served: Bool }

fn model_order(kind: Kind, setups: [Setup], minimum: Int, positions: [Int]) -> List<Int> {
  var units = List.filled(setups.size, 0)
  if (every i in 0..setups.size { positions[i] >= setups[i].level }) { return units }

  for i, setup in setups {
    goal = setup.level + if kind is :joint { setup.lot } else { 0 }
    step = setup.case_size * if kind is :reorder_point { setup.lot } else { 1 }
    while positions[i] + units[i] < goal { units[i] += step }
  }

  while kind is :joint and units.sum() < minimum {
    // These are in twelfths of a week, which is exact at any pace.
    times = List.filled_by(setups.size, i => {
      (positions[i] + units[i] + setups[i].case_size - setups[i].level) * 12 / setups[i].pace
    })

    next = times.find_min_by(time => time) else panic("there are items")
    units[next] += setups[next].case_size
  }

  if units.sum() >= minimum { units } else { List.filled(setups.size, 0) }
}

fn model(
  kind: Kind,
  interval: Int,
  by_season: [List<Setup>],
  minimum: Int,
  days: [Day],
) -> (List<Books>, Int, List<Judged>) {
  setups = by_season[0]
  var asked = List.filled(setups.size, 0), judged = List<Judged>()
  var books = setups.map(setup => Books { shelf: setup.opening })
  var shipments = List<Shipment>(), orders = 0
  for today, day in days {
    var positions = List<Int>()
    for i, edit book in books {
      own = shipments.filter(shipment => shipment.item == i)
      book.shelf += own.filter(shipment => shipment.due == today).sum(shipment => shipment.units)
      while book.waiting > 0 and book.shelf > 0 {
        book.waiting -= 1
        book.shelf -= 1
      }

      for _ in 0..day.demand[i] {
        asked[i] += 1
        if asked[i] > setups[i].opening {
          judged.push(Judged { item: i, season: day.season, is_served: book.shelf > 0 })
        }

        if book.shelf > 0 {
          book.shelf -= 1
          book.from_shelf += 1
        } else if setups[i].shortage is :lost {
          book.lost += 1
        } else {
          book.waiting += 1
        }
      }

      book.nights += book.shelf
      coming = own.filter(shipment => shipment.due > today).sum(shipment => shipment.units)
      positions.push(book.shelf + coming - book.waiting)
    }

    if kind is :periodic and today % interval != 0 { continue }
    order = model_order(kind, by_season[day.season_ahead], minimum, positions)
    if order.sum() > 0 { orders += 1 }
    for i, units in order {
      shipments.push(Shipment { item: i, units, due: today + day.wait })
    }
  }

  (books, orders, judged)
}

test "matches a slow model" (
  kind: Kind,
  interval: Few,
  setups: [Setup; 2],
  changes: [Change; 2],
  least: Small,
  scale: Few,
  draws: List<(Small, Small, Few, Bool, Bool)>,
) {
  minimum = least * scale

  // If there are seasons, the last week on record is in the first, and the week before in the
  // second.
  year = each(calendar.Calendar {}, seasons([1226, 701]))
  first = setups.map(setup => setup)
  second = List.filled_by(2, i => Setup {
    ..setups[i],
    level: changes[i].level,
    lot: changes[i].lot,
    pace: changes[i].pace,
  })

  by_season: List<List<Setup>> = if year.has_seasons() { [first, second] } else { [first] }
  days = draws.map(((a, b, wait, is_last, will_be_last)) => Day {
    demand: [a, b],
    wait,
    season: if is_last { by_season.size - 1 } else { 0 },
    season_ahead: if will_be_last { by_season.size - 1 } else { 0 },
  })

  items = List.filled_by(2, i => {
    var sales = List<catalog.Units>()
    for row in reverse by_season { sales.extend([row[i].pace, 0, 0, 0, 0, 0, 0]) }
    Item {
      ..item(sales, year),
      case_size: setups[i].case_size,
      shortage: setups[i].shortage,
      opening_stock: setups[i].opening,
    }
  })

  acme = Supplier { ..supplier(items), minimum: Amount(minimum), lead_days: 1, delays: [0, 3] }
  method: policy.Method = match kind {
    :reorder_point => :reorder_point(by_season.map(row => row.map(setup => Positive(setup.lot))))
    :periodic => :periodic(interval)
    :joint => :joint(by_season.map(row => row.map(setup => Count(setup.lot))))
  }

  levels = by_season.map(row => row.map(setup => Count(setup.level)))
  run = play(acme, Policy { method, levels }, Scenario { days, calendar: year })
  (books, orders, judged) = model(kind, interval, by_season, minimum, days)
  expect run.orders == orders
  for i, stock in run.stocks {
    expect books[i] == Books {
      shelf: stock.on_hand,
      waiting: stock.backordered,
      from_shelf: stock.from_shelf,
      lost: stock.lost,
      nights: Int(run.unit_nights[i]),
    }

    for season in 0..year.seasons.size {
      units = judged.filter(unit => unit.item == i and unit.season == season)
      part = run.by_season[i][season]
      expect part.demanded - part.opening == units.size
      expect part.from_shelf - part.opening == units.count(unit => unit.is_served)
    }
  }
}
