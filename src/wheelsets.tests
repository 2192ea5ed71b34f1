import ./fixtures { stock_of, usual_rules, vehicle }
import ./length { Length }

fn with_cost(change_cost: Length) -> Rules { Rules { ..usual_rules(), change_cost } }

test "a condemned wheel takes its partner with it" {
  wheels = vehicle([(900, 0), (900, 0), (900, 0), (839, 0)])
  expect choose(usual_rules(), [], wheels) == [:keep, :keep, :new, :new]
  expect choose(usual_rules(), stock_of([(880, 0), (880, 0), (901, 0), (901, 0)]), wheels)
    == [:keep, :keep, :spare(1), :spare(1)]
}

test "a sound axle is changed only if that saves more than the rules say a change costs" {
  wheels = vehicle([(880, 0), (880, 0), (870, 0), (870, 0)])
  spares = stock_of([(880, 0), (880, 0)])
  expect choose(each(usual_rules(), with_cost(10)), spares, wheels) == [:keep, :keep, :keep, :keep]
  expect choose(with_cost(each(0, 9.99)), spares, wheels) == [:keep, :keep, :spare(0), :spare(0)]
}

test "a very small cost of change renews every axle to save a little metal" {
  wheels = vehicle([(900, 0), (901.03, 0), (900, 0), (900, 0)])
  expect choose(with_cost(0.01), [], wheels) == [:new, :new, :new, :new]
  expect choose(with_cost(0.02), [], wheels) == [:keep, :keep, :keep, :keep]
}

test "a spare isn't fitted if either wheel would be condemned, or has wear beyond the table" {
  wheels = vehicle([(840, 0), (840, 0), (839, 0), (839, 0)])
  unfit: (Length, Length) = each((839.99, 0), (845.99, 3), (854, 6.01))
  spares = stock_of([unfit, (840, 0), (840, 0), unfit])
  expect choose(usual_rules(), spares, wheels) == [:keep, :keep, :new, :new]
  expect choose(usual_rules(), stock_of([(846, 3), (854, 6)]), wheels)[2] == :spare(0)
}

test "what a spare's flanges need isn't part of its cost" {
  wheels = vehicle([(900, 0), (900, 0), (839, 0), (839, 0)])
  spares = stock_of([(905.01, 0), (905, 0), (914, 6), (914, 6)])
  expect choose(usual_rules(), spares, wheels)[2] == :spare(1)
}

test "a spare isn't fitted if either wheel's skim would take it below the minimum" {
  wheels = vehicle([(840, 0), (840, 0), (839, 0), (839, 0)])
  var spares = stock_of([(842, 0), (842, 0), (842, 0), (842, 0), (842, 0), (842, 0)])
  spares[0].left.skim = 2.01
  spares[1].right.skim = 2.01
  spares[2].left.skim = 2
  expect choose(usual_rules(), spares[..2], wheels)[2] == :new
  expect choose(usual_rules(), spares, wheels)[2] == :spare(2)
}

test "in a tie, the axle that appears first has the earliest spare, whichever wheel that's by" {
  in_order = vehicle([(839, 0), (839, 0), (839, 0), (839, 0)])
  wheels = [3, 0, 1, 2].map(i => in_order[i])
  expect choose(usual_rules(), stock_of([(920, 0), (920, 0)]), wheels)
    == [:spare(0), :new, :new, :spare(0)]
}
