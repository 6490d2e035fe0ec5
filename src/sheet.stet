// Reads the rows of a spreadsheet's CSV file, and says where a mistake in one is.
import csv

pub data Problem { file: Text, message: Text }

pub data Row<T> { file: Text, line: Int, cells: T }

fn problem_at(file: Str, line: Int, message: Str) -> Problem {
  Problem { file, message: "line {line}: {message}" }
}

pub fn Row.problem(self, message: Str) -> Problem { problem_at(@file, @line, message) }

// A column that T doesn't have is refused if T has `optional` ones, since it may be one of those,
// misspelled. Otherwise it's ignored.
fn check_columns<T: csv.Csv>(file: Str, names: [Text], optional: [Str]) {
  known = csv.column_names<T>()
  if known.first_where(name => not names.has(name) and not optional.has(name)) is some(name) {
    fail Problem { file, message: "there's no column named {name}" }
  }

  if optional.size > 0
      and names.first_where(name => name != "" and not known.has(name)) is some(name) {
    fail Problem { file, message: "unknown column \"{name}\" (expected {known.join(", ")})" }
  }
}

// A spreadsheet may save empty columns with no heading. One that has a value in it is unknown too.
fn check_headings(file: Str, reader: csv.Reader) {
  for i, name in reader.names {
    if name == "" and not reader.row[i].is_blank() {
      fail problem_at(file, reader.line, "column {i + 1} has no heading")
    }
  }
}

pub fn no_advice(_column: Str, _cell: Str) -> Text? { none }

// `advise` is given a column's name and a cell that can't be read, and may word the refusal.
pub fn each_row<T: csv.Csv + Owned>(
  file: Str,
  text: Str,
  optional: [Str],
  handle: fn(Row<T>) fails Problem,
  advise: fn(Str, Str) -> Text? = no_advice,
) {
  options = csv.RecordOptions { allow_missing: optional, trim_cells: true }
  {
    var reader = csv.named_reader(text, ',')
    reader.rename_columns(name => name.trim().lower_ascii())
    check_columns<T>(file, reader.names, optional)
    while reader.next() {
      if reader.row.all(cell => cell.is_blank()) { continue }
      if optional.size > 0 { check_headings(file, reader) }
      cells = reader.decode<T>(options) catch bad {
        cell = reader.get(bad.column) else fail bad
        advice = advise(bad.column, cell) else fail bad
        fail problem_at(file, bad.line, "{bad.column}: {advice}")
      }

      handle(Row { file, line: reader.line, cells })
    }
  } catch e {
    fail match e {
      Problem(problem) => problem
      csv.ParseError(bad) => problem_at(file, bad.line, "{bad.kind.message()}")
      csv.RecordError(bad) => {
        hint = if bad.hint.is_empty() { "" } else { " ({bad.hint})" }
        problem_at(file, bad.line, "{bad.column}: {bad.message}{hint}")
      }
    }
  }
}
