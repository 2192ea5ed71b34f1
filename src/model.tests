// A slow model of the whole command, from SPEC.md, README.md and NOTES.md. It shares no code with
// the program, so keep it that way. Sizes are whole hundredths of a millimeter.
import random

// A sample counts its sizes in steps. The ranges are narrow, so that ties, chains of cuts and
// wheels that are right on the minimum are all common.
pub type Small = Int where 0 <= it <= 6
pub type BogieNumber = Int where 1 <= it <= 3
pub type Step = Int where 1 <= it <= 100
pub data SampleWheel { extra: Small, wear: Small }
pub data SampleAxle { bogie: BogieNumber, left: SampleWheel, right: SampleWheel }
pub data SampleRules { axle: Small, bogie: Small, vehicle: Small, replacement_extra: Small }

// What a row of the wear table adds to the loss of the row before it, if the table has that row.
pub type SampleRow = Small?

pub data Sample {
  step: Step,
  minimum_extra: u8,
  rules: SampleRules,
  wear_rows: [SampleRow; 5],  // for 1 to 5 steps of wear
  last_wear_row: Small,  // for 6 steps
  is_overworn: Bool,  // whether wheels with 6 steps of wear get 7, which is beyond the table
  first: SampleAxle,
  others: List<SampleAxle>,
  order_seed: u32,
}

// How the rules' layout differs from the vehicle's. Two changes may cancel out, or swap two bogies.
pub type LayoutChange = add_axle(BogieNumber) | remove_axle(BogieNumber)

// How far a range of diameters reaches from the minimum. Its ends are sizes that wheels often have.
pub data SampleRange { reaches_below: Bool, top_extra: Small }

// What a vehicle column may hold. Cells with the same number name the same vehicle.
pub table VehicleCell | written: Str | number: Int? {
  empty               | ""           | none
  spaces              | " \u{a0}"    | none
  invisible           | "\u{200b}"   | none
  plain               | "Car 7"      | 1
  respaced            | "CAR  7"     | 1
  pasted              | "car\u{a0}7" | 1
  other               | "Car 07"     | 2
  third               | "Car7"       | 3
}

// A skim column's cells, for the first wheels. Any others are blank, as none is.
pub type SampleSkims = List<Small?>

// The optional parts of the two files.
pub data Extras {
  layout_changes: List<LayoutChange>? = none,
  range: SampleRange? = none,
  vehicle_cells: List<VehicleCell>? = none,  // for the first rows, and any others are empty
  skims: SampleSkims? = none,
}

// The model tries every choice, so a stock is small. Spares with 6 steps of wear get 7.
pub type SampleSpares = List<(SampleWheel, SampleWheel)> where it.size <= 3
pub data SampleStock { spares: SampleSpares, change_cost: Small?, skims: SampleSkims? = none }

data Figures { diameter: Int, wear: Int, skim: Int? }
data Spare { name: Text, left: Figures, right: Figures }
type Source = kept | from_stock(Spare) | brand_new

data Wheel {
  bogie: Int,
  axle: Int,
  side: Text,
  diameter: Int,
  wear: Int,
  skim: Int? = none,
  source: Source = :kept,
}

pub type Job {
  minimum: Int,
  replacement: Int,          // the diameter of a new wheel
  limits: [(Text, Int); 3],  // from the narrowest scope to the widest
  wear_rows: List<(Int, Int)>,
  wheels: List<Wheel>,
  layout: List<Int>?,
  range: (Int, Int)?,
  vehicle_cells: List<VehicleCell>?,
  stock: List<Spare>?,
  change_cost: Int?,
  step: Int,
  order_seed: u32,
}

pub fn Job.new(sample: Sample, extras: Extras, stock: SampleStock?) -> Job {
  step: Int = sample.step
  minimum = 84_000 + Int(sample.minimum_extra)
  var wear_rows = List<(Int, Int)>(), loss = 0
  for i, row in sample.wear_rows {
    rise = row else continue
    loss += rise / 2 * step
    wear_rows.push(((i + 1) * step, loss))
  }

  wear_rows.push((6 * step, loss + sample.last_wear_row * step))

  var wheels = List<Wheel>()
  for pair in [sample.first] + sample.others {
    for (side, wheel) in [("left", pair.left), ("right", pair.right)] {
      diameter = minimum + steps_above_minimum(wheel.extra) * step
      wear = if sample.is_overworn and wheel.wear == 6 { 7 } else { wheel.wear }
      wheels.push(Wheel {
        bogie: pair.bogie,
        axle: axle_name(wheels, pair.bogie),
        side,
        diameter,
        wear: wear * step,
      })
    }
  }

  var rng = random.new(sample.order_seed)
  rng.shuffle(edit wheels)
  for i in 0..wheels.size { wheels[i].skim = skim_at(extras.skims, i, step) }
  rules = sample.rules
  Job {
    minimum,
    replacement: minimum + 3 * rules.replacement_extra * step,
    limits: [
      ("axle", rules.axle * step),
      ("bogie", rules.bogie * step),
      ("vehicle", rules.vehicle * step),
    ],
    wear_rows,
    wheels,
    layout: extras.layout_changes.map(changes => layout_for(wheels, changes)),
    range: extras.range.map(range => {
      low = if range.reaches_below { minimum - step } else { minimum }
      (low, minimum + max(steps_above_minimum(range.top_extra), 0) * step)
    }),
    vehicle_cells: extras.vehicle_cells,
    stock: stock.map(given => List.filled_by(given.spares.size, i => {
      (left, right) = given.spares[i]
      Spare {
        name: "W{9 - i}",
        left: figures_for(left, skim_at(given.skims, 2 * i, step), minimum, step),
        right: figures_for(right, skim_at(given.skims, 2 * i + 1, step), minimum, step),
      }
    })),
    change_cost: (stock?.change_cost).map(steps => steps * step),
    step,
    order_seed: sample.order_seed,
  }
}

fn skim_at(skims: SampleSkims?, index: Int, step: Int) -> Int? {
  cells = try skims
  if index < cells.size { cells[index].map(steps => steps * step) } else { none }
}

fn figures_for(wheel: SampleWheel, skim: Int?, minimum: Int, step: Int) -> Figures {
  wear = if wheel.wear == 6 { 7 } else { wheel.wear }
  Figures { diameter: minimum + steps_above_minimum(wheel.extra) * step, wear: wear * step, skim }
}

fn steps_above_minimum(extra: Small) -> Int { extra * (extra + 1) / 2 - 1 }

fn axles_of(wheels: [Wheel], bogie: Int) -> Int { wheels.count(wheel => wheel.bogie == bogie) / 2 }

fn layout_for(wheels: [Wheel], changes: [LayoutChange]) -> List<Int> {
  var counts = [1, 2, 3].map(bogie => axles_of(wheels, bogie))
  for change in changes {
    match change {
      :add_axle(bogie) => counts[bogie - 1] += 1
      :remove_axle(bogie) => if counts[bogie - 1] > 0 and counts.sum() > 1 {
        counts[bogie - 1] -= 1
      }
    }
  }

  counts.filter(count => count > 0)
}

// Each bogie numbers its own axles from 1, so different bogies have axles of the same name.
fn axle_name(earlier: [Wheel], bogie: Int) -> Int {
  earlier.count(wheel => wheel.bogie == bogie) / 2 + 1
}

// Generated values lean toward the ends of their ranges. This draws them evenly.
pub fn even_sample(seed: u32, is_overworn: Bool = false) -> Sample {
  var rng = random.new(seed)
  Sample {
    step: [1, 1, 25, 33, 100][rng.below(5)],
    minimum_extra: u8(rng.below(256)),
    rules: SampleRules {
      axle: rng.below(4),
      bogie: rng.below(5),
      vehicle: rng.below(7),
      replacement_extra: rng.below(7),
    },
    wear_rows: [
      even_row(edit rng),
      even_row(edit rng),
      even_row(edit rng),
      even_row(edit rng),
      even_row(edit rng),
    ],
    last_wear_row: rng.below(7),
    is_overworn,
    first: even_axle(edit rng),
    others: List.filled_by(rng.below(6), _ => even_axle(edit rng)),
    order_seed: seed,
  }
}

pub fn even_extras(seed: u32) -> Extras {
  var rng = random.new(~seed)
  range = SampleRange { reaches_below: rng.below(4) > 0, top_extra: min(rng.below(20), 6) }
  Extras {
    layout_changes: if rng.below(4) == 0 { none } else { even_changes(edit rng) },
    range: if rng.below(4) == 0 { none } else { range },
    vehicle_cells: if rng.below(4) == 0 { none } else { even_vehicle_cells(edit rng) },
  }
}

// Most of these spares can be fitted.
pub fn even_stock(seed: u32) -> SampleStock {
  var rng = random.new(seed + 1_000_000)
  SampleStock {
    spares: List.filled_by(rng.below(4), _ => (even_spare(edit rng), even_spare(edit rng))),
    change_cost: if rng.below(3) == 0 { none } else { rng.below(7) },
  }
}

pub fn even_skims(seed: u32) -> SampleSkims {
  var rng = random.new(seed + 2_000_000)
  List.filled_by(12, _ => even_skim(edit rng))
}

fn even_skim(edit rng: random.Rng) -> Small? {
  if rng.below(3) == 0 { none } else { rng.below(7) }
}

fn even_spare(edit rng: random.Rng) -> SampleWheel {
  SampleWheel { extra: max(rng.below(7), rng.below(5)), wear: min(rng.below(7), rng.below(7)) }
}

// Half of the files draw on just the blanks and one vehicle's spellings.
fn even_vehicle_cells(edit rng: random.Rng) -> List<VehicleCell> {
  choices = if rng.below(2) == 0 { 6 } else { 8 }
  List.filled_by(rng.below(13), _ => VehicleCell.all[rng.below(choices)])
}

fn even_changes(edit rng: random.Rng) -> List<LayoutChange> {
  List.filled_by(rng.below(3), _ => {
    bogie: BogieNumber = rng.below(3) + 1
    if rng.below(2) == 0 { LayoutChange.add_axle(bogie) } else { :remove_axle(bogie) }
  })
}

fn even_row(edit rng: random.Rng) -> SampleRow {
  if rng.below(2) == 0 { none } else { rng.below(7) }
}

fn even_axle(edit rng: random.Rng) -> SampleAxle {
  SampleAxle {
    bogie: rng.below(3) + 1,
    left: SampleWheel { extra: rng.below(7), wear: rng.below(7) },
    right: SampleWheel { extra: rng.below(7), wear: rng.below(7) },
  }
}

fn mm(size: Int) -> Text { "{size / 100}.{(size % 100).zero_pad(2)}" }

fn skim_cell(skim: Int?) -> Text { skim.map(size => mm(size)) else "" }

fn layout_line(layout: [Int]) -> Text { "layout " + layout.map(count => "{count}").join(" ") }

// The lines are in any order, and a row of the wear table is given up to three times.
pub fn Job.rules_text(self) -> Text {
  var lines: List<Text> = [
    "minimum diameter {mm(@minimum)}",
    "replacement diameter {mm(@replacement)}",
  ]
  for (scope, limit) in @limits { lines.push("{scope} limit {mm(limit)}") }
  var rng = random.new(@order_seed)
  for (up_to, loss) in @wear_rows {
    for _ in 0..=rng.below(3) { lines.push("wear {mm(up_to)} loses {mm(loss)}") }
  }

  if @layout is some(layout) { lines.push(layout_line(layout)) }
  if @range is some((low, high)) { lines.push("diameter range {mm(low)} to {mm(high)}") }
  if @change_cost is some(cost) { lines.push("change costs {mm(cost)}") }
  rng.shuffle(edit lines)
  lines.join("\n")
}

fn Job.vehicle_cell(self, row: Int) -> VehicleCell { (@vehicle_cells else []).get(row) else :empty }

pub fn Job.wheels_text(self) -> Text {
  var header: Text = "bogie,axle,side,diameter,wear"
  var lines = @wheels.map(w => "{w.bogie},{w.axle},{w.side},{mm(w.diameter)},{mm(w.wear)}")
  if @vehicle_cells is not none {
    header.add(",vehicle")
    for i in 0..lines.size { lines[i].add(",{@vehicle_cell(i).written}") }
  }

  if @wheels.any(wheel => wheel.skim is not none) {
    header.add(",skim")
    for i, wheel in @wheels { lines[i].add(",{skim_cell(wheel.skim)}") }
  }

  ([header] + lines).join("\n")
}

// The left wheels come after all the right ones, in the opposite order.
pub fn Job.spares_text(self) -> Text? {
  stock = try @stock
  rights = stock.map(s => ("{s.name},right", s.right))
  lefts = stock.map(s => ("{s.name},left", s.left))
  rows = rights + lefts.reversed()
  has_skims = rows.any(row => row.1.skim is not none)
  var text = "wheelset,side,diameter,wear"
  if has_skims { text.add(",skim") }
  for (name, figures) in rows {
    text.add("\n{name},{mm(figures.diameter)},{mm(figures.wear)}")
    if has_skims { text.add(",{skim_cell(figures.skim)}") }
  }

  text + "\n"
}

fn Job.is_beyond_table(self, wheel: Wheel) -> Bool { wheel.wear > 6 * @step }

// Beyond the table, this is the least that the wheel could lose.
fn Job.loss(self, wheel: Wheel) -> Int {
  if wheel.wear == 0 { return 0 }
  @wear_rows.first_where(row => wheel.wear <= row.0)?.1 else @wear_rows[@wear_rows.size - 1].1
}

fn Job.need(self, wheel: Wheel) -> Int { max(@loss(wheel), wheel.skim else 0) }

fn Job.is_condemned(self, wheel: Wheel) -> Bool { wheel.diameter - @need(wheel) < @minimum }

fn Job.has_to_leave(self, wheel: Wheel) -> Bool {
  if @stock is none { return @is_condemned(wheel) }
  @wheels.any(other => share("axle", wheel, other) and @is_condemned(other))
}

// Returns the file at fault and why there's no plan, if there's none. The model doesn't check the
// spares against the range, so no test gives it both a stock and a range.
pub fn Job.refusal(self) -> Text? {
  if @range is some((low, high)) and (@replacement < low or @replacement > high) {
    return "rules: the diameter range doesn't include the replacement diameter"
  }

  why = try (@row_refusal() else @layout_refusal() else @axle_count_refusal() else @wear_refusal())
  "wheels: {why}"
}

fn Job.row_refusal(self) -> Text? {
  for i, wheel in @wheels {
    cell = @vehicle_cell(i)
    for earlier in List.filled_by(i, row => @vehicle_cell(row)) {
      if cell.number is some(this) and earlier.number is some(that) and this != that {
        return "line {i + 2}: vehicle {cell.written} "
          + "can't share a file with vehicle {earlier.written}"
      }
    }

    if @range is some((low, high)) and (wheel.diameter < low or wheel.diameter > high) {
      return "line {i + 2}: the diameter {mm(wheel.diameter)} "
        + "is outside the range {mm(low)} to {mm(high)}"
    }
  }

  none
}

// Crosses each bogie's count off the layout. The message lists bogies by their first left wheels.
fn Job.layout_refusal(self) -> Text? {
  layout = try @layout
  var bogies = List<Int>(), unclaimed = copy layout
  for wheel in @wheels {
    if wheel.side == "left" { bogies.push_unique(wheel.bogie) }
  }

  for bogie in bogies {
    if unclaimed.find(axles_of(@wheels, bogie)) is some(at) { _ = unclaimed.remove(at) }
  }

  if unclaimed.is_empty() and bogies.size == layout.size { return none }
  found = bogies.map(bogie => "bogie {bogie} with {counted(axles_of(@wheels, bogie), "axle")}")
  "expected the {layout_line(layout)}, but found {found.join(", ")}"
}

fn Job.axle_count_refusal(self) -> Text? {
  if @stock is none or @wheels.size <= 12 { return none }
  "too many axles to choose spares for: there are {@wheels.size / 2}, and there may be at most 6"
}

// A wheel that might be worth keeping may have no known cut.
fn Job.wear_refusal(self) -> Text? {
  w = try @wheels.first_where(wheel => @is_beyond_table(wheel) and not @has_to_leave(wheel))
  "bogie {w.bogie} axle {w.axle} {w.side} has {mm(w.wear)} mm of flange wear, "
    + "which is beyond the wear table"
}

// The wheel that ends up in this one's place.
fn Job.fitted(self, wheel: Wheel) -> Wheel {
  figures = match wheel.source {
    :kept => return wheel
    :from_stock(spare) => if wheel.side == "left" { spare.left } else { spare.right }
    :brand_new => Figures { diameter: @replacement, wear: 0, skim: none }
  }

  Wheel { ..wheel, diameter: figures.diameter, wear: figures.wear, skim: figures.skim }
}

// The size of what's in this wheel's place, before it's matched to its neighbors.
fn Job.unmatched(self, wheel: Wheel) -> Int {
  fitted = @fitted(wheel)
  fitted.diameter - @need(fitted)
}

fn Job.changes(self) -> Int { @wheels.count(wheel => wheel.source is not :kept) / 2 }

fn Job.matching_metal(self) -> Int { @wheels.sum(wheel => @unmatched(wheel)) - @finals().sum() }

// Returns the job with this wheel's axle changed, if that's allowed.
fn Job.changed(self, at: Wheel, source: Source) -> Job? {
  if source is :from_stock(_) and @wheels.any(wheel => wheel.source == source) { return none }
  var job = copy self
  for edit wheel in job.wheels {
    if not share("axle", at, wheel) { continue }
    wheel.source = source
    if @is_beyond_table(@fitted(wheel)) or @is_condemned(@fitted(wheel)) { return none }
  }

  job
}

// Lists every allowed choice of wheelsets, in the order of preference for a tie.
fn Job.every_choice(self, stock: [Spare]) -> List<Job> {
  sources = stock.map(spare => Source.from_stock(spare)) + [Source.brand_new]
  var jobs: List<Job> = [self]
  for i, wheel in @wheels {
    if @wheels[..i].any(earlier => share("axle", wheel, earlier)) { continue }
    jobs = jobs.flat_map(job => {
      changed = sources.filter_map(source => job.changed(wheel, source))
      if @has_to_leave(wheel) {
        changed
      } else if @change_cost is none {
        [job]
      } else {
        [job] + changed
      }
    })
  }

  jobs
}

// Returns the job with every wheel's source filled in.
fn Job.decided(self) -> Job {
  if @stock is some(stock) {
    return @every_choice(stock).min_by(job => {
      (job.matching_metal() + job.changes() * (@change_cost else 0), job.changes())
    }) else panic("new wheelsets never run out")
  }

  var job = copy self
  for edit wheel in job.wheels {
    if @is_condemned(wheel) { wheel.source = :brand_new }
  }

  job
}

fn share(scope: Str, a: Wheel, b: Wheel) -> Bool {
  scope == "vehicle" or (a.bogie == b.bogie and (scope == "bogie" or a.axle == b.axle))
}

// Shaves a step off any wheel that breaks a limit, until none does.
fn Job.finals(self) -> List<Int> {
  var sizes = @wheels.map(wheel => @unmatched(wheel)), changed = true
  while changed {
    changed = false
    for i, a in @wheels {
      for j, b in @wheels {
        for (scope, limit) in @limits {
          while sizes[i] - sizes[j] > limit and share(scope, a, b) {
            sizes[i] -= @step
            changed = true
          }
        }
      }
    }
  }

  sizes
}

// Names the first wheel that wasn't shaved and is a whole limit below wheel i, if that one was.
fn Job.blame(self, finals: [Int], i: Int) -> Text? {
  if finals[i] == @unmatched(@wheels[i]) { return none }
  for j, other in @wheels {
    if finals[j] != @unmatched(other) { continue }
    for (scope, limit) in @limits {
      if share(scope, @wheels[i], other) and finals[i] - finals[j] == limit {
        place = "bogie {other.bogie} axle {other.axle} {other.side}"
        name = match other.source {
          :kept => place
          :from_stock(spare) => "spare {spare.name} {other.side}"
          :brand_new => "the new {place}"
        }

        return "{scope} limit: {mm(limit)} above {name}"
      }
    }
  }

  panic("a wheel was shaved for no reason")
}

fn Job.why_it_leaves(self, wheel: Wheel) -> Text {
  if not @has_to_leave(wheel) {
    return "REMOVED: changing this axle costs less than keeping it"
  }

  if not @is_condemned(wheel) { return "REMOVED: its partner is condemned" }
  loss = @loss(wheel)
  why = if wheel.diameter < @minimum {
    "already"
  } else if @need(wheel) != loss {
    "its tread needs {mm(@need(wheel))}, which would take it"
  } else if @is_beyond_table(wheel) {
    "its wear is beyond the table, so its flange needs at least {mm(loss)}, which would take it"
  } else {
    "its flange needs {mm(loss)}, which would take it"
  }

  "CONDEMNED: {why} below the minimum diameter of {mm(@minimum)}"
}

fn Job.rows(self, finals: [Int], i: Int) -> List<List<Text>> {
  wheel = @wheels[i]
  fitted = @fitted(wheel)
  need = @need(fitted)
  (verb, surface) = if need == @loss(fitted) { ("restores", "flange") } else { ("clears", "tread") }
  reason: Text = match (@blame(finals, i), need) {
    (none, 0) => "needs no cut"
    (none, _) => "{verb} its {surface}"
    (some(limit), 0) => limit
    (some(limit), _) => "{limit} (its {surface} needs {mm(need)})"
  }

  axle: List<Text> = ["{wheel.bogie}", "{wheel.axle}"]
  measured = axle + [wheel.side, mm(wheel.diameter), mm(wheel.wear)]
  turned: List<Text> = [mm(fitted.diameter - finals[i]), mm(finals[i]), reason]
  arriving: List<Text> = match wheel.source {
    :kept => return [measured + turned]
    :from_stock(spare) => [
      "{wheel.side} (spare {spare.name})",
      mm(fitted.diameter),
      mm(fitted.wear),
    ]
    :brand_new => ["{wheel.side} (new)", mm(@replacement), "-"]
  }

  [measured + ["-", "-", @why_it_leaves(wheel)], axle + arriving + turned]
}

fn Job.totals(self, finals: [Int]) -> Text {
  var to_cut = 0, to_leave = 0, condemned = 0, removed = 0
  for i, wheel in @wheels {
    if @is_condemned(wheel) {
      condemned += 1
    } else if wheel.source is not :kept {
      removed += 1
    } else if finals[i] == wheel.diameter {
      to_leave += 1
    } else {
      to_cut += 1
    }
  }

  axles = @wheels.size / 2
  bogies = [1, 2, 3].count(bogie => @wheels.any(wheel => wheel.bogie == bogie))
  counts = "{@wheels.size} wheels on {counted(axles, "axle")} in {counted(bogies, "bogie")}: "
    + "{to_cut} to cut, {to_leave} to leave, {condemned} condemned"
  if @stock is none { return "{counts}." }
  metal = @wheels.sum(wheel => @fitted(wheel).diameter) - finals.sum()
  "{counts}, {removed} removed.\nWheelsets changed: {@changes()}. "
    + "Metal cut: {mm(metal)}, of which {mm(@matching_metal())} is for matching."
}

fn counted(count: Int, noun: Str) -> Text {
  if count == 1 { "1 {noun}" } else { "{count} {noun}s" }
}

// Returns all that the command should print.
pub fn Job.report(self) -> Text { "{@decided().written()}\n{@listing()}" }

fn Job.listing(self) -> Text {
  var text = "Rules used: minimum diameter {mm(@minimum)}, replacement diameter {mm(@replacement)}"
  for (scope, limit) in @limits { text.add(", {scope} limit {mm(limit)}") }
  if @stock is not none and @change_cost is some(cost) { text.add(", change costs {mm(cost)}") }
  text.add(".\nWear table")
  for i, (up_to, loss) in @wear_rows {
    text.add("{if i == 0 { ":" } else { "," }} {mm(up_to)} loses {mm(loss)}")
  }

  if @stock is some(stock) { text.add(".\nSpares read: {stock.size}") }
  text + ".\n"
}

fn Job.written(self) -> Text {
  finals = @finals()
  var rows: List<List<Text>> = [
    ["Bogie", "Axle", "Side", "Diameter", "Wear", "Cut", "Final", "Reason"],
  ]
  for i in 0..@wheels.size { rows.append(@rows(finals, i)) }
  widths = List.filled_by(7, column => rows.map(row => row[column].size).max() else 0)

  var text = ""
  for row in rows {
    for column, width in widths {
      text.add(if column < 3 { row[column].pad_end(width) } else { row[column].pad_start(width) })
      text.add("  ")
    }

    text.add("{row[7]}\n")
  }

  "{text}\n{@totals(finals)}\n"
    + "Sizes are in mm. A cut is what comes off the diameter, so its depth is half that.\n"
}
