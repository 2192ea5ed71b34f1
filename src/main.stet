// reprofile WHEELS --rules RULES [--spares SPARES]
//
// Reads the files and prints the plan. It prints nothing to standard output unless they're all
// sound.
import cli
import io
import system
import ./depot { DiameterRange }
import ./planner
import ./report
import ./rules_file
import ./spares_file
import ./stock { Stock }
import ./wheels_file

// Plans the smallest lathe cuts that restore a vehicle's flanges and keep its diameters matched.
data Options {
  wheels: cli.File,   // the measurements: CSV with the columns bogie, axle, side, diameter and wear
  rules: cli.File,    // the depot's wear table, diameters and limits
  spares: cli.File?,  // change whole wheelsets, choosing from the spares in this CSV
}

Options is cli.Cli {
  wheels as "WHEELS", rules as "-r --rules RULES", spares as "--spares SPARES"
}

// The ways that a run can fail. Each one holds the message for the user.
type Failure = invalid(Text) | read_failed(Text) | write_failed(Text)

fn read_file(path: Path) -> Text {
  io.read_text(path) catch e { fail Failure.read_failed("{e.unquoted()}") }
}

fn read_stock(spares_path: Path?, range: DiameterRange?) -> Stock? {
  claim if succeeds { (result is none) == (spares_path is none) }
  claim if succeeds and spares_path is some(path) {
    any spares_file.parse(text, checked_range) returned spares {
      read_file(path) returned text and checked_range == range and result == spares
    }
  }

  path = try spares_path
  text = read_file(path)
  spares_file.parse(text, range) catch e { fail Failure.invalid("{path}: {e}") }
}

fn run(rules_path: Path, wheels_path: Path, spares_path: Path?) {
  // Nothing is printed until all the files have been accepted and planned.
  claim before io.with_stdout(_) {
    rules_file.parse returned _
      and wheels_file.parse returned _
      and read_stock returned _
      and planner.plan returned _
  }

  claim never uses Stdout except [io.with_stdout]

  // Only a vehicle that fits the rules is ever planned.
  claim before planner.plan(rules, wheels, _) {
    depot.fits_layout(rules, wheels) and depot.fits_range(rules.diameter_range, wheels)
  }

  // All that's printed is the report of the plan for what these files say, and they fit.
  claim if succeeds {
    any rules_file.parse(rules_text) returned rules {
      any wheels_file.parse(wheels_text, _) returned wheels {
        read_file(rules_path) returned rules_text
          and read_file(wheels_path) returned wheels_text
          and depot.fits_layout(rules, wheels)
          and depot.fits_range(rules.diameter_range, wheels)
          and last read_stock(spares_path, rules.diameter_range) returned spares
          and io.printed()
            == report.render(rules, planner.plan(rules, wheels, spares), spares?.size).bytes
      }
    }
  }

  rules_text = read_file(rules_path)
  wheels_text = read_file(wheels_path)
  rules = rules_file.parse(rules_text) catch e { fail Failure.invalid("{rules_path}: {e}") }
  wheels = wheels_file.parse(wheels_text, rules.diameter_range) catch e {
    fail Failure.invalid("{wheels_path}: {e}")
  }

  rules.check_layout(wheels) catch e { fail Failure.invalid("{wheels_path}: {e}") }
  spares = read_stock(spares_path, rules.diameter_range)
  entries = planner.plan(rules, wheels, spares) catch e {
    fail Failure.invalid("{wheels_path}: {e}")
  }

  io.with_stdout(print => print(report.render(rules, entries, spares?.size))) catch e {
    fail Failure.write_failed("the plan is incomplete: {e.text()}")
  }
}

// Prints the message on standard error, with any control characters escaped, and returns the code.
fn report_error(exit_code: u8, message: Str) -> u8 {
  io.report(exit_code, "reprofile: {system.unquoted_line(message)}")
}

fn main() -> u8 {
  claim never panics
  claim if run failed _ { result != 0 }
  claim if result == 0 { run returned _ or cli.report called }
  claim run.calls.size <= 1
  claim never uses Stdout except [run, cli.read, cli.report]  // cli prints --help.

  options = cli.read<Options>("reprofile") catch e { return cli.report(e) }
  run(options.rules.path(), options.wheels.path(), options.spares?.path()) catch failure {
    return match failure {
      :invalid(message) => report_error(1, message)
      :read_failed(message) => report_error(2, message)
      :write_failed(message) => report_error(3, message)
    }
  }

  0
}
