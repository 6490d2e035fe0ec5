import ./samples { seasons }

test "a start is a day that every year has, written as MM-DD" {
  expect ["01-01", "02-28", "12-31"].map(text => parse_start(text)) == [101, 228, 1231]
  bad = each("02-29", "04-31", "13-01", "00-10", "01-00", "1-5", "11/15", "+1-15", "2026-11-15", "")
  expect parse_start(bad) is none
}

test "a season lasts until the next starts, across New Year, however they're listed" {
  year = seasons([1115, 301, 601], "2027-12-31")
  expect [-47, -46, 0, 1, 60, 61].map(day => "{year.date_text(day)} S{year.season_on(day)}") == [
    "2027-11-14 S2",
    "2027-11-15 S0",
    "2027-12-31 S0",
    "2028-01-01 S0",
    "2028-02-29 S0",
    "2028-03-01 S1",
  ]
}

test "with no seasons, all the year is one" (day: i32) {
  expect Calendar {}.season_count() == 1 and Calendar {}.season_on(day) == 0
}

test "dates follow the real calendar" (last: time.Date, other: time.Date) {
  year = Calendar { last_on_record: last.day_number() }
  expect year.date_text(time.days_between(last, other)) == "{other}"
}

test "the calendar goes on past the year 9999" {
  year = seasons([101, 301], "9999-12-31")
  expect year.date_text(60) == "10000-02-29" and year.season_on(60) == 0 and year.season_on(61) == 1
}

test "a day's season is the first whose start is met by walking back from it" (
  drawn: [time.Date; 4],
  day: i16,
) {
  starts = Set.of([704] + drawn.map(date => month_day(date)).filter(start => start != 229)).keys()
  year = seasons(starts)
  var start_day = Int(day)
  while not starts.has(year.date(start_day).1) { start_day -= 1 }
  expect starts[year.season_on(day)] == year.date(start_day).1
}

test "the season before goes by the calendar, and not by the list" {
  year = seasons([1231, 101, 1130, 1201])
  expect [0, 1, 2, 3].map(season => year.season_before(season)) == [3, 0, 1, 2]
}
