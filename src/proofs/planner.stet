// How a plan's entries follow from the choice for each wheel.
part of planner

// What's chosen for this wheel's place has a cut in the table, and survives it.
spec fn is_usable(rules: Rules, spares: [Spare], wheel: Wheel, choice: Choice) -> Bool {
  match choice {
    :keep => not is_scrap(rules, wheel) and not is_undecided(rules, wheel)
    :new => true
    :spare(index) => index < spares.size
      and can_be_fitted(rules, spares[index].left)
      and can_be_fitted(rules, spares[index].right)
  }
}

spec fn are_usable(rules: Rules, spares: [Spare], wheels: [Wheel], choices: [Choice]) -> Bool {
  choices.size == wheels.size
    and every i, wheel in wheels { is_usable(rules, spares, wheel, choices[i]) }
}

spec fn is_fitted_for(
  rules: Rules,
  spares: [Spare],
  wheel: Wheel,
  choice: Choice,
  fitted: FittedWheel,
) -> Bool {
  choice_in(fitted) == choice
    and (choice is not :keep or fitted.figures == wheel.figures)
    and (choice is not :new or fitted.figures == Figures { diameter: rules.replacement, wear: 0 })
    and is_from_stock(spares, wheel, fitted)
    and has_table_loss(rules, fitted)
    and largest_possible(fitted) == restored_size(rules, spares, wheel, choice)
    and largest_possible(fitted) >= rules.minimum
}

spec fn follows_choice(rules: Rules, spares: [Spare], entry: Entry, choice: Choice) -> Bool {
  is_fitted_for(rules, spares, entry.wheel, choice, entry.fitted)
    and has_true_source(rules, entry)
    and cut_adds_up(entry)
    and (entry.action is :condemn) == is_scrap(rules, entry.wheel)
}

spec fn are_turned(
  rules: Rules,
  spares: [Spare],
  wheels: [Wheel],
  choices: [Choice],
  entries: [Entry],
) -> Bool {
  choices.size == wheels.size
    and entries.size == wheels.size
    and leaves_the_most(rules, entries)
    and every i in 0..wheels.size {
      entries[i].wheel == wheels[i] and follows_choice(rules, spares, entries[i], choices[i])
    }
}

proof fn entries_are_the_plan(
  rules: Rules,
  spares: [Spare],
  wheels: [Wheel],
  choices: [Choice],
  entries: [Entry],
) {
  require are_turned(rules, spares, wheels, choices, entries)
  claim entries.map(entry => choice_in(entry.fitted)) == choices
  claim wheelsets.wastes_nothing(
    rules,
    spares,
    wheels,
    choices,
    entries.map(entry => entry.final_diameter),
  )
}

// Keeping everything costs nothing and changes nothing, so no other choice is as good.
proof fn fit_vehicle_is_kept(
  rules: Rules,
  spares: [Spare],
  wheels: [Wheel],
  choices: [Choice],
  entries: [Entry],
) {
  require are_turned(rules, spares, wheels, choices, entries)
  claim if is_fit_to_run(rules, wheels)
      and has_whole_axles(wheels)
      and has_at_most_six_axles(wheels)
      and is_allowed_choice(rules, spares, wheels, choices)
      and is_cheapest(rules, spares, wheels, choices, entries.map(entry => entry.final_diameter)) {
    every choice in choices { choice is :keep }
  }

  finals = entries.map(entry => entry.final_diameter)
  if is_fit_to_run(rules, wheels)
      and has_whole_axles(wheels)
      and has_at_most_six_axles(wheels)
      and is_allowed_choice(rules, spares, wheels, choices)
      and is_cheapest(rules, spares, wheels, choices, finals) {
    (kept, measured) = (wheels.map(_ => Choice.keep), wheels.map(wheel => wheel.figures.diameter))
    places = range_list(0, wheels.size)
    prove is_allowed_choice(rules, spares, wheels, kept)
    prove wheelsets.is_sound_turning(rules, spares, wheels, kept, measured)
    prove every i in places {
      wheelsets.cost_at(rules, spares, wheels, kept, measured, i) == 0
    }

    prove wheelsets.total_cost(rules, spares, wheels, kept, measured) == 0
    prove wheelsets.total_changes(wheels, kept) == 0
    prove every i in places {
      wheelsets.cost_at(rules, spares, wheels, choices, finals, i) >= 0
    }

    prove wheelsets.total_cost(rules, spares, wheels, choices, finals) >= 0
    prove wheelsets.total_changes(wheels, choices) <= 0
    prove every i in 0..wheels.size { wheelsets.change_at(wheels, choices, i) == 0 }
  }
}

proof fn kept_vehicle_is_uncut(
  rules: Rules,
  spares: [Spare],
  wheels: [Wheel],
  choices: [Choice],
  entries: [Entry],
) {
  require are_turned(rules, spares, wheels, choices, entries)
  claim if is_fit_to_run(rules, wheels) and every choice in choices { choice is :keep } {
    every entry in entries { entry.action is :keep and entry.cut == 0 }
  }

  if is_fit_to_run(rules, wheels) and every choice in choices { choice is :keep } {
    measured = wheels.map(wheel => wheel.figures.diameter)
    prove restores_wheels(entries, measured) and keeps_limits(rules, entries, measured)
    prove every i in 0..wheels.size { measured[i] <= entries[i].final_diameter }
  }
}

// Skims that the flanges' cuts cover make no difference to the rest of a plan.

spec fn are_like_fitted(rules: Rules, a: FittedWheel, b: FittedWheel) -> Bool {
  a == FittedWheel { ..b, figures: a.figures } and are_like_figures(rules, a.figures, b.figures)
}

pub spec fn are_like_entries(rules: Rules, a: Entry, b: Entry) -> Bool {
  a == Entry { ..b, wheel: a.wheel, fitted: a.fitted }
    and are_like_wheels(rules, a.wheel, b.wheel)
    and are_like_fitted(rules, a.fitted, b.fitted)
}

pub spec fn are_like_plans(rules: Rules, a: [Entry], b: [Entry]) -> Bool {
  a.size == b.size and every i in 0..a.size { are_like_entries(rules, a[i], b[i]) }
}

proof fn same_turning(
  rules: Rules,
  a: [Wheel],
  b: [Wheel],
  spares_a: [Spare],
  spares_b: [Spare],
  choices: [Choice],
) {
  require are_like_vehicles(rules, a, b) and are_like_stocks(rules, spares_a, spares_b)
  require are_usable(rules, spares_a, a, choices) and are_usable(rules, spares_b, b, choices)
  claim are_like_plans(rules, turn(rules, spares_a, a, choices), turn(rules, spares_b, b, choices))

  fitted_a = fit_all(rules, spares_a, a, choices)
  fitted_b = fit_all(rules, spares_b, b, choices)
  prove every i in 0..a.size { are_like_fitted(rules, fitted_a[i], fitted_b[i]) }
  slots = slots_for(a, fitted_a)
  prove slots == slots_for(b, fitted_b)
}

pub proof fn same_plan(rules: Rules, a: [Wheel], b: [Wheel], stock_a: Stock?, stock_b: Stock?) {
  require has_whole_axles(a) and has_whole_axles(b) and are_like_vehicles(rules, a, b)
  require (stock_a is none) == (stock_b is none)
    and are_like_stocks(rules, stock_a else [], stock_b else [])
  claim are_like_plans(
    rules,
    plan(rules, a, stock_a) catch _ { [] },
    plan(rules, b, stock_b) catch _ { [] },
  )

  if stock_a is some(spares_a) and stock_b is some(spares_b) and a.size <= 2 * max_axles {
    wheelsets.same_choice(rules, a, b, spares_a, spares_b)
  }

  choices = decide(rules, a, stock_a) catch _ { [] }
  prove choices == (decide(rules, b, stock_b) catch _ { [] })
  if choices.size > 0 {
    same_turning(rules, a, b, stock_a else [], stock_b else [], choices)
  }
}
