// The example's files, with one byte changed or the end cut off.
import server/scenarios { run_command, write_file }
import ../main { example_rules, example_spares, example_wheels, with_examples }

// `in_plan` is part of any plan that the run gives, and `error_start` is how any error begins.
table File | contents: [u8] | options: Str      | in_plan: Str            | error_start: Str {
  rules    | example_rules  | ""                | "condemned."            | "reprofile: "
  wheels   | example_wheels | ""                | "condemned."            | "reprofile: "
  spares   | example_spares | "--spares spares" | "Wheelsets changed: 1." | "reprofile: spares: "
}

// With no new byte, the file ends at this position.
test "a damaged file gives a plan or an error, and never both" (position: u16, new_byte: u8?)
    with scenarios {
  file = each(File.all)
  var damaged = copy file.contents
  index = Int(position) % damaged.size
  if new_byte is some(byte) { damaged[index] = byte } else { damaged.truncate(index) }
  with_examples(() => {
    write_file("./{file.name}", damaged)
    outcome = run_command("wheels -r rules {file.options}")
    if outcome.exit_code == 0 {
      expect outcome.stdout.contains(file.in_plan) and outcome.stderr == ""
    } else {
      expect outcome.exit_code == if damaged.utf8() is none { 2 } else { 1 }
      expect outcome.stdout == "" and outcome.stderr.starts_with(file.error_start)
    }
  })
}
