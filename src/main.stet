// reprofile WHEELS --rules RULES
//
// Reads the two files and prints the plan. It prints nothing to standard output unless both files
// are sound.
import cli
import io
import system
import ./depot
import ./planner
import ./report
import ./rules_file
import ./wheels_file

// Plans the smallest lathe cuts that restore a vehicle's flanges and keep its diameters matched.
data Options {
  wheels: cli.File,  // the measurements: CSV with the columns bogie, axle, side, diameter and wear
  rules: cli.File,   // the depot's wear table, diameters and limits
}

Options is cli.Cli { wheels as "WHEELS", rules as "-r --rules RULES" }

// The ways that a run can fail. Each one holds the message for the user.
type Failure = invalid(Text) | read_failed(Text) | write_failed(Text)

fn read_file(path: Path) -> Text {
  io.read_text(path) catch e { fail Failure.read_failed("{e.unquoted()}") }
}

fn run(rules_path: Path, wheels_path: Path) {
  // Nothing is printed until both files have been accepted and planned.
  claim before io.with_stdout(_) {
    rules_file.parse returned _ and wheels_file.parse returned _ and planner.plan returned _
  }

  claim never uses Stdout except [io.with_stdout]

  // Only a vehicle that fits the rules is ever planned.
  claim before planner.plan(rules, wheels) {
    depot.fits_layout(rules, wheels) and depot.fits_range(rules.diameter_range, wheels)
  }

  // All that's printed is the report of the plan for what these two files say, and they fit.
  claim if succeeds {
    any rules_file.parse(rules_text) returned rules {
      any wheels_file.parse(wheels_text, _) returned wheels {
        read_file(rules_path) returned rules_text
          and read_file(wheels_path) returned wheels_text
          and depot.fits_layout(rules, wheels)
          and depot.fits_range(rules.diameter_range, wheels)
          and io.printed() == report.render(rules, planner.plan(rules, wheels)).bytes
      }
    }
  }

  rules_text = read_file(rules_path)
  wheels_text = read_file(wheels_path)
  rules = rules_file.parse(rules_text) catch e { fail Failure.invalid("{rules_path}: {e}") }
  wheels = wheels_file.parse(wheels_text, rules.diameter_range) catch e {
    fail Failure.invalid("{wheels_path}: {e}")
  }

  rules.check_layout(wheels) catch e { fail Failure.invalid("{wheels_path}: {e}") }
  entries = planner.plan(rules, wheels) catch e { fail Failure.invalid("{wheels_path}: {e}") }
  io.with_stdout(print => print(report.render(rules, entries))) catch e {
    fail Failure.write_failed("the plan is incomplete: {e.text()}")
  }
}

// Prints the message on standard error, with any control characters escaped, and returns the code.
fn report_error(exit_code: u8, message: Str) -> u8 {
  io.report(exit_code, "reprofile: {system.unquoted_line(message)}")
}

fn main() -> u8 {
  claim never panics
  claim if run failed _ { result != 0 }
  claim if result == 0 { run returned _ or cli.report called }
  claim run.calls.size <= 1
  claim never uses Stdout except [run, cli.read, cli.report]  // cli prints --help.

  options = cli.read<Options>("reprofile") catch e { return cli.report(e) }
  run(options.rules.path(), options.wheels.path()) catch failure {
    return match failure {
      :invalid(message) => report_error(1, message)
      :read_failed(message) => report_error(2, message)
      :write_failed(message) => report_error(3, message)
    }
  }

  0
}
