// reorder FOLDER
//
// Reads the buyer's sheets, compares policies for each supplier, and prints the results.
import cli
import io
import printf
import system
import ./calendar { Calendar }
import ./catalog { Catalog, Days, Supplier, Target }
import ./comparison { Comparison }
import ./input
import ./ledger
import ./policy { Measure }
import ./report
import ./sheet
import ./trial { Money }

// Compares stock reordering policies, and recommends the cheapest that meets your service targets.
data Options {
  folder: cli.File,     // has suppliers.csv, items.csv and sales.csv, and may have seasons.csv
  target: Target = 95,  // the share of demand to serve from the shelf, unless an item has its own
  days: Days = 18_250,  // how many days to simulate
  seed: Int = 1,        // chooses the random demand and delays
  ledger: Bool,         // instead of the report, print the recommended policies' daily books as CSV
  in_cases: Bool,       // round the stock levels up to whole cases, and test and report those
}

Options is cli.Cli { folder as "FOLDER", target as "--target PERCENT" }

fn Options.measure(self) -> Measure {
  if @in_cases { :cases } else { :units }
}

fn Options.compare(self, take supplier: Supplier, year: Calendar) -> Comparison {
  comparison.compare(supplier, @days, @seed, year, @measure())
}

const exit_no_policy = 1
const exit_bad_input = 2
const exit_output_lost = 3
const exit_closed_pipe = 141  // what a shell reports for other tools after `| head`

// A broken link exists, so it's refused, though reading it fails just as a missing file does.
fn read_optional(file: Path) -> Text? {
  if io.exists(file) { io.read_text(file) } else { none }
}

fn read_catalog(folder: Path, target: Target, length: Days) -> Catalog {
  suppliers = io.read_text("{folder}/{input.suppliers_file}")
  items = io.read_text("{folder}/{input.items_file}")
  sales = io.read_text("{folder}/{input.sales_file}")
  seasons = read_optional("{folder}/{input.seasons_file}")
  found = input.parse(suppliers, items, sales, seasons, target)
  input.check_run_length(found.calendar, length)
  found
}

// Returns whether every supplier has a recommended policy.
fn print_report(found: Catalog, options: Options) -> Bool {
  io.write_stdout(report.heading(found, options.days, options.seed, options.measure()))
  var costs = List<Money?>()
  for supplier in found.suppliers {
    compared = options.compare(supplier, found.calendar)
    io.write_stdout("\n{report.section(compared)}")
    costs.push(compared.recommended?.cost)
  }

  io.write_stdout("\n{report.footing(costs)}")
  not costs.has(none)
}

// Returns whether every supplier has a recommended policy.
fn print_ledger(found: Catalog, options: Options) -> Bool {
  io.write_stdout(ledger.header(found.calendar))
  var is_complete = true
  for supplier in found.suppliers {
    compared = options.compare(supplier, found.calendar)
    if compared.recommended is some(chosen) {
      io.with_stdout(add => ledger.write(compared, chosen.policy, add))
    } else {
      io.print_error(
        "reorder: no policy is recommended for {printf.replace_control_chars(supplier.name)}"
      )
      is_complete = false
    }
  }

  is_complete
}

// Prints the message on standard error, with any control characters escaped, and returns the code.
fn report_error(exit_code: u8, message: Str) -> u8 {
  io.report(exit_code, "reorder: {system.unquoted_line(message)}")
}

// Prints the help, or what's wrong with the command line, and returns the exit code.
fn report_options(stop: cli.Error) -> u8 {
  if stop.name == "--target"
      and stop.position is some(at)
      and input.target_advice(Env.args()[at].trim_prefix("--target=")) is some(advice) {
    return report_error(exit_bad_input, "--target: {advice} (see --help)")
  }

  cli.report(stop)
}

fn main() -> u8 {
  options = cli.read<Options>("reorder") catch e { return report_options(e) }
  found = read_catalog(options.folder.path(), options.target, options.days) catch e {
    return match e {
      io.Error(failure) => report_error(exit_bad_input, "{failure}")
      sheet.Problem(problem) => report_error(exit_bad_input, "{problem.file}: {problem.message}")
    }
  }

  is_complete = (if options.ledger {
    print_ledger(found, options)
  } else {
    print_report(found, options)
  }) catch e {
    return match e {
      io.Error(failure) if failure.reason is :closed => exit_closed_pipe
      io.Error(failure) => report_error(exit_output_lost, "the output is incomplete: {failure}")
      trial.TooLarge(_) =>
        report_error(exit_bad_input, "the amounts of money are too large to add up")
    }
  }

  if is_complete { 0 } else { exit_no_policy }
}
