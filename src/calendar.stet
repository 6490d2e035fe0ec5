// The buyer's seasons, and the date and the season of each day. Days are counted from the last one
// on record, so a run starts on day 1, and a past day's number is minus its age.
import time

// A day that comes every year, such as 1115 for November 15.
pub type MonthDay = Int where 101 <= it <= 1231

pub data Season { name: Text, starts: MonthDay }

// A season is known by its place in the list. With none listed, all the year is season 0.
pub data Calendar { seasons: List<Season> = [], last_on_record: time.DayNumber = 0 }
  where every i, season in seasons {
    every other in seasons[..i] { other.starts != season.starts }
  }

// Yearly costs and sales leave out February 29.
pub const days_in_year = 365

// Leap years repeat after this long.
const days_in_400_years = 146_097

fn month_day(date: time.Date) -> MonthDay { date.month * 100 + date.day }

// Reads MM-DD as a day of a year that has no February 29.
pub fn parse_start(text: Str) -> MonthDay? { month_day(try time.Date.parse("2001-{text}")) }

pub fn month_day_text(day: MonthDay) -> Text {
  "{(day / 100).zero_pad(2)}-{(day % 100).zero_pad(2)}"
}

pub fn Calendar.has_seasons(self) -> Bool { @seasons.size > 0 }

pub fn Calendar.season_count(self) -> Size { max(1, @seasons.size) }

// Returns the year and the day in it. This isn't a Date, since a run may go past the year 9999.
fn Calendar.date(self, day: Int) -> (Int, MonthDay) {
  number = @last_on_record + day
  date = time.Date.from_day_number(number.floor_mod(days_in_400_years))
  (date.year + 400 * number.floor_div(days_in_400_years), month_day(date))
}

pub fn Calendar.date_text(self, day: Int) -> Text {
  (year, day_in_year) = @date(day)
  "{year.zero_pad(4)}-{month_day_text(day_in_year)}"
}

// Whether `day` comes after `first` and no later than `last`, across New Year if need be.
spec fn is_between(day: Int, first: Int, last: Int) -> Bool {
  if first <= last { first < day <= last } else { day > first or day <= last }
}

fn season_of(seasons: [Season], today: Int) -> Size {
  require seasons.size > 0
  claim result < seasons.size

  // A season lasts until the next one starts.
  claim every other in seasons { not is_between(other.starts, seasons[result].starts, today) }

  // A start that's still to come this year last came a year ago, before all of the others.
  seasons.find_max_by(season => season.starts - if season.starts > today { 1200 } else { 0 })
    else panic("there's a season")
}

pub fn Calendar.season_on(self, day: Int) -> Size {
  claim result < @season_count()

  if @has_seasons() { season_of(@seasons, @date(day).1) } else { 0 }
}

pub fn Calendar.season_before(self, season: Size) -> Size {
  claim result < @season_count()

  if @has_seasons() { season_of(@seasons, @seasons[season].starts - 1) } else { 0 }
}

// How many days the season has in a year that has no February 29.
pub fn Calendar.season_length(self, season: Size) -> Size {
  new_years_eve = time.Date { year: 2001, month: 12, day: 31 }
  Calendar { ..self, last_on_record: new_years_eve.day_number() }.ages_in(season, days_in_year).size
}

// Of the last `days` days on record, returns the ages of those in this season, lowest first.
pub fn Calendar.ages_in(self, season: Size, days: Int) -> List<Int> {
  claim result.is_sorted()
  claim every age in result { 0 <= age < days and @season_on(-age) == season }
  claim every age in 0..days {
    if @season_on(-age) == season { result.has(age) }
  }

  var ages = List<Int>()
  for age in 0..days {
    if @season_on(-age) == season { ages.push(age) }
  }

  ages
}
