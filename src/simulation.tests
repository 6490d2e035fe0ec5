import ./catalog { Amount, Item, Shortage }
import ./samples { item, supplier }

test "a week, worked by hand" {
  acme = Supplier { ..supplier([Item { ..item([2]), opening_stock: 5 }]), lead_days: 3 }
  days = [2, 2, 2, 2, 2, 2, 2].map(units => Day { demand: [units], wait: 3 })
  run = play(acme, Policy { method: :reorder_point([1]), levels: [4] }, Scenario { days })

  // It orders on days 1 and 5, and the shelf closes at 3, 1, 0, 4, 2, 0 and 0.
  stock = run.stocks[0]
  expect (run.orders, run.unit_nights[0]) == (2, 10)
  expect (stock.received, stock.on_order, stock.from_shelf, stock.lost) == (6, 6, 11, 3)
}

test "the opening stock covers the demand during the longest wait, unless it's given" {
  acme = Supplier {
    ..supplier([item([1, 2]), Item { ..item([9]), opening_stock: 0 }]),
    delays: [0, 3],
  }

  days = [1, 2, 2, 1, 90, 2].map(units => Day { demand: [units, 9], wait: 2 })
  expect Run.new(acme, Scenario { days }).stocks.map(stock => stock.on_hand) == [96, 0]
}

// The rest of this file is a slow model of the README's rules, which shares no code with the
// program.
type Small = Int where 0 <= it <= 12
type Few = Int where 1 <= it <= 4
type Kind = reorder_point | periodic | joint

// A unit costs 1, and `pace` units are sold in an average week. A lot doubles as a joint order's
// span.
data Setup { case_size: Few, shortage: Shortage, opening: Small, level: Small, lot: Few, pace: Few }
data Shipment { item: Int, units: Int, due: Int }
data Books { shelf: Int, waiting: Int = 0, from_shelf: Int = 0, lost: Int = 0, nights: Int = 0 }

fn model_order(kind: Kind, setups: [Setup], minimum: Int, positions: [Int]) -> List<Int> {
  var units = List.filled(setups.size, 0)
  if (every i in 0..setups.size { positions[i] >= setups[i].level }) { return units }

  for i, setup in setups {
    goal = setup.level + if kind is :joint { setup.lot } else { 0 }
    step = setup.case_size * if kind is :reorder_point { setup.lot } else { 1 }
    while positions[i] + units[i] < goal { units[i] += step }
  }

  while kind is :joint and units.sum() < minimum {
    // These are in twelfths of a week, which is exact at any pace.
    times = List.filled_by(setups.size, i => {
      (positions[i] + units[i] + setups[i].case_size - setups[i].level) * 12 / setups[i].pace
    })

    next = times.find_min_by(time => time) else panic("there are items")
    units[next] += setups[next].case_size
  }

  if units.sum() >= minimum { units } else { List.filled(setups.size, 0) }
}

fn model(
  kind: Kind,
  interval: Int,
  setups: [Setup],
  minimum: Int,
  days: [Day],
) -> (List<Books>, Int) {
  var books = setups.map(setup => Books { shelf: setup.opening })
  var shipments = List<Shipment>(), orders = 0
  for today, day in days {
    var positions = List<Int>()
    for i, edit book in books {
      own = shipments.filter(shipment => shipment.item == i)
      book.shelf += own.filter(shipment => shipment.due == today).sum(shipment => shipment.units)
      while book.waiting > 0 and book.shelf > 0 {
        book.waiting -= 1
        book.shelf -= 1
      }

      for _ in 0..day.demand[i] {
        if book.shelf > 0 {
          book.shelf -= 1
          book.from_shelf += 1
        } else if setups[i].shortage is :lost {
          book.lost += 1
        } else {
          book.waiting += 1
        }
      }

      book.nights += book.shelf
      coming = own.filter(shipment => shipment.due > today).sum(shipment => shipment.units)
      positions.push(book.shelf + coming - book.waiting)
    }

    if kind is :periodic and today % interval != 0 { continue }
    order = model_order(kind, setups, minimum, positions)
    if order.sum() > 0 { orders += 1 }
    for i, units in order {
      shipments.push(Shipment { item: i, units, due: today + day.wait })
    }
  }

  (books, orders)
}

test "matches a slow model" (
  kind: Kind,
  interval: Few,
  setups: [Setup; 2],
  least: Small,
  scale: Few,
  draws: List<(Small, Small, Few)>,
) {
  minimum = least * scale
  days = draws.map(((a, b, wait)) => Day { demand: [a, b], wait })
  items = setups.map(setup => Item {
    ..item([setup.pace, 0, 0, 0, 0, 0, 0]),
    case_size: setup.case_size,
    shortage: setup.shortage,
    opening_stock: setup.opening,
  })

  acme = Supplier { ..supplier(items), minimum: Amount(minimum), lead_days: 1, delays: [0, 3] }
  method: policy.Method = match kind {
    :reorder_point => :reorder_point([setups[0].lot, setups[1].lot])
    :periodic => :periodic(interval)
    :joint => :joint([setups[0].lot, setups[1].lot])
  }

  run = play(acme, Policy { method, levels: [setups[0].level, setups[1].level] }, Scenario { days })
  (books, orders) = model(kind, interval, setups, minimum, days)
  expect run.orders == orders
  for i, stock in run.stocks {
    expect books[i] == Books {
      shelf: stock.on_hand,
      waiting: stock.backordered,
      from_shelf: stock.from_shelf,
      lost: stock.lost,
      nights: Int(run.unit_nights[i]),
    }
  }
}
