// Why skims that the flanges' cuts cover leave no trace in the report.
part of report

proof fn same_removal(rules: Rules, a: [Entry], b: [Entry], x: Entry, y: Entry) {
  require planner.are_like_plans(rules, a, b) and planner.are_like_entries(rules, x, y)
  claim removed_reason(a, x) == removed_reason(b, y)
}

proof fn same_cut_reason(
  rules: Rules,
  a: [Entry],
  b: [Entry],
  x: Entry,
  y: Entry,
  reason_a: Str,
  reason_b: Str,
) {
  require planner.are_like_plans(rules, a, b) and planner.are_like_entries(rules, x, y)
  require planner.has_table_loss(rules, x.fitted) and planner.cut_adds_up(x)
  require is_true_of_cut(rules, a, x, reason_a) and is_true_of_cut(rules, b, y, reason_b)
  claim reason_a == reason_b
}

proof fn same_rows(rules: Rules, a: [Entry], b: [Entry], x: Entry, y: Entry) {
  require planner.are_like_plans(rules, a, b) and planner.are_like_entries(rules, x, y)
  require is_planned(rules, a, x) and is_planned(rules, b, y)
  claim rows_for(rules, a, x) == rows_for(rules, b, y)

  (rows_a, rows_b) = (rows_for(rules, a, x), rows_for(rules, b, y))
  same_removal(rules, a, b, x, y)
  same_cut_reason(rules, a, b, x, y, rows_a[rows_a.size - 1][7], rows_b[rows_b.size - 1][7])
}

proof fn same_counts(rules: Rules, a: [Entry], b: [Entry]) {
  require planner.are_like_plans(rules, a, b)
  claim counts(a) == counts(b)
  claim a.count(entry => entry.action is :remove) == b.count(entry => entry.action is :remove)

  prove a.map(entry => entry.wheel.position) == b.map(entry => entry.wheel.position)
  prove every i in 0..a.size { a[i].action == b[i].action and a[i].cut == b[i].cut }
  prove a.count(entry => entry.action is :keep and entry.cut > 0)
    == b.count(entry => entry.action is :keep and entry.cut > 0)
  prove a.count(entry => entry.action is :condemn) == b.count(entry => entry.action is :condemn)
  prove a.count(entry => entry.action is :keep and entry.cut == 0)
    == b.count(entry => entry.action is :keep and entry.cut == 0)
}

proof fn same_metal(rules: Rules, a: [Entry], b: [Entry]) {
  require planner.are_like_plans(rules, a, b)
  require every entry in a {
    planner.cut_adds_up(entry) and planner.has_table_loss(rules, entry.fitted)
  }

  claim if metal_totals(a) returns line_a and metal_totals(b) returns line_b { line_a == line_b }

  prove every i in 0..a.size { a[i].action == b[i].action and a[i].cut == b[i].cut }
  prove identical(a.map(entry => entry.cut), b.map(entry => entry.cut))
  prove identical(a.map(entry => entry.matching_cut()), b.map(entry => entry.matching_cut()))
}

proof fn same_report(rules: Rules, a: [Entry], b: [Entry], spares_read: Int?) {
  require planner.are_like_plans(rules, a, b)
  require every entry in a { is_planned(rules, a, entry) }
  require every entry in b { is_planned(rules, b, entry) }
  claim render(rules, a, spares_read) == render(rules, b, spares_read)

  (table_a, table_b) = (table_rows(rules, a), table_rows(rules, b))
  prove every i in 0..a.size { rows_for(rules, a, a[i]) == rows_for(rules, b, b[i]) } by {
    same_rows(rules, a, b, a[i], b[i])
  }

  flat_map_same(a, entry => rows_for(rules, a, entry), b, entry => rows_for(rules, b, entry))
  prove table_a == table_b

  same_counts(rules, a, b)
  same_metal(rules, a, b)
}
