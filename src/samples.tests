// Small items and suppliers, for tests to vary.
import time
import ./calendar { Calendar, MonthDay, Season }
import ./catalog { History, Item, Supplier, Units }

// The oldest day comes first.
pub fn history(sales: [Units], year: Calendar = Calendar {}) -> History {
  var by_age = Map<Int, Units>()
  for day, units in sales { by_age[sales.size - 1 - day] = units }
  History.new(sales.size, by_age, year)
}

pub fn item(sales: [Units], year: Calendar = Calendar {}) -> Item {
  Item {
    name: "Tea",
    case_size: 6,
    unit_cost: 1,
    holding_cost: 3.65,
    shortage: :lost,
    target: 95,
    history: history(sales, year),
  }
}

pub fn supplier(take items: List<Item>) -> Supplier {
  Supplier { name: "Acme", minimum: 0, freight: 10, lead_days: 2, delays: [0], items }
}

// The seasons are named S0, S1 and so on.
pub fn seasons(starts: [MonthDay], last_on_record: Str = "2026-01-01") -> Calendar {
  Calendar {
    seasons: List.filled_by(starts.size, i => Season { name: "S{i}", starts: starts[i] }),
    last_on_record: (time.Date.parse(last_on_record) else panic("it's a date")).day_number(),
  }
}
