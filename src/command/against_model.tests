// The command on generated files, compared with the slow model in src/model.tests.
import server/scenarios { CommandResult, run_command, write_file }
import ../main { refusal, with_examples }
import ../model { Extras, Job, Sample, SampleSkims, SampleStock }

// Returns the report or the refusal, having checked every byte of it.
fn expect_model_report(
  sample: Sample,
  extras: Extras = Extras {},
  stock: SampleStock? = none,
) -> Text {
  job = Job(sample, extras, stock)
  write_file("rules", job.rules_text())
  write_file("wheels", job.wheels_text())
  if job.spares_text() is some(text) { write_file("spares", text) }
  outcome =
    run_command(if stock is none { "wheels -r rules" } else { "wheels -r rules --spares spares" })
  if job.refusal() is some(message) {
    expect outcome == refusal(1, message)
    return message
  }

  report = job.report()
  expect outcome == CommandResult { stdout: report }
  report
}

test "the whole report matches the model's" (sample: Sample) with scenarios {
  with_examples(() => { _ = expect_model_report(sample) })
}

test "the whole report matches the model's on 500 vehicles, which give every kind of reason"
    with scenarios {
  set_time_limit(120s)
  with_examples(() => {
    reports = List.filled_by(500, seed => expect_model_report(model.even_sample(u32(seed))))
    for words in [
      "needs no cut",
      "restores its flange",
      "axle limit",
      "bogie limit",
      "vehicle limit",
      "above the new",
      "(its flange needs",
      "CONDEMNED: already",
      "CONDEMNED: its flange",
      " 0 condemned",
      "in 1 bogie:",
    ] {
      expect reports.count(text => text.contains(words)) >= 20
    }
  })
}

test "wear beyond the table condemns a wheel or stops the plan as the model says, on 200 vehicles"
    with scenarios {
  set_time_limit(120s)
  with_examples(() => {
    outputs = List.filled_by(200, seed => {
      expect_model_report(model.even_sample(u32(seed), is_overworn: true))
    })

    for words in ["needs at least", "beyond the wear table"] {
      expect outputs.count(text => text.contains(words)) >= 20
    }
  })
}

test "a file is refused or planned as the model says, whatever optional parts there are" (
  sample: Sample,
  extras: Extras,
) with scenarios {
  with_examples(() => { _ = expect_model_report(sample, extras) })
}

test "a file that fits has the same plan as with no checks, and others are refused, on 400 vehicles"
    with scenarios {
  set_time_limit(120s)
  with_examples(() => {
    outputs = List.filled_by(400, seed => {
      sample = model.even_sample(u32(seed), is_overworn: seed % 2 == 0)
      expect_model_report(sample, model.even_extras(u32(seed)))
    })

    for words in [
      "condemned.",
      "expected the layout",
      "outside the range",
      "doesn't include the replacement",
      "can't share a file",
      "beyond the wear table",
    ] {
      expect outputs.count(text => text.contains(words)) >= 20
    }
  })
}

test "with spares, the whole report is that of the model, which tries every choice" (
  sample: Sample,
  stock: SampleStock,
  skims: SampleSkims?,
) with scenarios {
  set_time_limit(120s)
  with_examples(() => { _ = expect_model_report(sample, Extras { skims }, stock) })
}

test "with spares, it's the model's on 400 vehicles, which give every kind of change"
    with scenarios {
  set_time_limit(120s)
  with_examples(() => {
    outputs = List.filled_by(400, seed => {
      sample = model.even_sample(u32(seed), is_overworn: seed % 3 == 0)
      expect_model_report(sample, stock: model.even_stock(u32(seed)))
    })

    for words in [
      "its partner is condemned",
      "costs less than keeping it",
      "(spare W7)",
      "(new)",
      "above spare",
      "above the new",
      "Wheelsets changed: 0",
      "beyond the wear table",
    ] {
      expect outputs.count(text => text.contains(words)) >= 10
    }
  })
}

test "with skims, it's the model's on 800 vehicles, most of which have spares" with scenarios {
  set_time_limit(120s)
  with_examples(() => {
    outputs = List.filled_by(800, seed => {
      sample = model.even_sample(u32(seed), is_overworn: seed % 3 == 0)
      extras = Extras { skims: model.even_skims(u32(seed)) }
      stock = SampleStock {
        ..model.even_stock(u32(seed)),
        skims: model.even_skims(u32(seed + 800)),
      }

      expect_model_report(sample, extras, if seed % 4 > 0 { stock } else { none })
    })

    for words in [
      "clears its tread",
      "restores its flange",
      "(its tread needs",
      "(its flange needs",
      "CONDEMNED: its tread",
      "CONDEMNED: its flange",
      "above spare",
      "costs less than keeping it",
      "beyond the wear table",
    ] {
      expect outputs.count(text => text.contains(words)) >= 10
    }
  })
}
