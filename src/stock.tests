test "a back order is shipped first, and doesn't count as served from the shelf" {
  var stock = Stock.new(6, :backorder, 3, 2)
  stock.serve(5)
  expect (stock.on_hand, stock.backordered, stock.position()) == (0, 2, -2)

  stock.order(1, 1)
  stock.receive()
  expect (stock.on_hand, stock.backordered, stock.shipped, stock.from_shelf) == (4, 0, 5, 3)
}

test "a lost sale isn't made up later" {
  var stock = Stock.new(6, :lost, 3, 2)
  stock.serve(5)
  stock.order(1, 1)
  stock.receive()
  expect (stock.on_hand, stock.lost, stock.shipped, stock.from_shelf) == (6, 2, 3, 3)
}

test "stock that's on its way counts toward the position" {
  var stock = Stock.new(6, :lost, 1, 3)
  stock.order(2, 3)
  expect (stock.on_hand, stock.on_order, stock.position()) == (1, 12, 13)
}

type Wait = Int where 1 <= it <= 4

test "each order arrives on its own day, even if a later one overtakes it" (
  orders: List<(u8, Wait)>,
) {
  var stock = Stock.new(6, :lost, 0, 4)
  for today in 0..orders.size + 4 {
    if orders.get(today) is some((cases, wait)) { stock.order(cases, wait) }
    stock.receive()

    var expected = 0
    for day, (cases, wait) in orders {
      if day + wait <= today + 1 { expected += 6 * Int(cases) }
    }

    expect stock.received == expected
  }

  expect stock.on_order == 0
}
