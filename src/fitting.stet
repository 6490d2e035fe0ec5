// Looks for the lowest levels at which one method of ordering meets every item's target on a
// practice run. This only proposes levels, and none is recommended without a trial of its own.
import ./bounds { Bounds, days_to_cover, seasons_to_raise }
import ./calendar { Calendar }
import ./cap
import ./catalog { Supplier }
import ./policy { Levels, Method, Policy }
import ./scenario { Scenario }
import ./stock { Count }
import ./trial { Outcome }

// The search for one item's level in one season. It climbs in growing steps until a level is
// enough, and then halves the range. It gives up at the safe level.
type Bracket { too_low: Int = -1, enough: Count? = none, step: Int, safe: Count }

// A level is settled once it's known to within one unit, or half a percent.
fn Bracket.is_settled(self) -> Bool {
  if @enough is some(level) { level - @too_low <= max(1, level / 200) } else { @too_low >= @safe }
}

fn Bracket.has_given_up(self) -> Bool { @enough is none and @is_settled() }

fn Bracket.level(self) -> Count {
  if @is_settled() { return @enough else @too_low }
  if @enough is some(level) { (@too_low + level) / 2 } else { min(@too_low + @step, @safe) }
}

fn Bracket.learn(edit self, is_enough: Bool) {
  if @is_settled() { return }
  if is_enough {
    @enough = @level()
  } else {
    @too_low = @level()
    if @enough is none { @step *= 2 }
  }
}

// The search for one item's levels, with a bracket for each season.
type Search { at_start: List<Bracket>, brackets: List<Bracket> }

fn Search.has_room(self) -> List<Bool> { @brackets.map(bracket => not bracket.has_given_up()) }

fn Search.has_given_up(self) -> Bool { @brackets.all(bracket => bracket.has_given_up()) }

fn Search.learn(edit self, outcome: Outcome, year: Calendar) {
  had_room = @has_room()
  too_low = seasons_to_raise(outcome, had_room, year)
  for season, edit bracket in @brackets { bracket.learn(not too_low.has(season)) }
  if @has_room() == had_room { return }

  // Another season now has to make up for the one that gave up, so what was enough may not be.
  for season, edit bracket in @brackets {
    if not bracket.has_given_up() { bracket = @at_start[season] }
  }
}

// Returns the lowest level that was enough for each season and item. An item for which none were
// gets its first guesses, which are average sales until the next order could arrive, cut to its
// cap. All of the levels are searched at once.
pub fn fit(supplier: Supplier, method: Method, practice: Scenario) -> Levels {
  (year, days) = (practice.calendar, days_to_cover(supplier, method))
  guesses = supplier.map_seasons(year, (_, rate) => Count(rate.sales_over(days)))
  safe = Bounds.new(supplier, method, practice).safe
  var searches = List.filled_by(supplier.items.size, i => {
    brackets = List.filled_by(safe.size, s => Bracket { step: guesses[s][i] + 1, safe: safe[s][i] })
    Search { at_start: brackets, brackets }
  })

  while searches.any(search => search.brackets.any(bracket => not bracket.is_settled())) {
    levels = List.filled_by(guesses.size, s => searches.map(search => search.brackets[s].level()))
    tried = trial.evaluate(supplier, Policy { method: copy method, levels }, practice)
    for i, edit search in searches { search.learn(tried.outcomes[i], year) }
  }

  List.filled_by(guesses.size, s => List.filled_by(searches.size, i => {
    if searches[i].has_given_up() { return cap.cut(guesses[s][i], supplier.items[i], year) }
    searches[i].brackets[s].level()
  }))
}
