// Proves that a statement gives away nothing about other apartments' portions of a document. It
// takes each line's tax as given, and sales_tax.on_lines says how that can depend on the others.
part of statement

// A line for an item that isn't in the apartment makes no difference to the statement. So even if
// another portion of a shared bill were loaded, the tenant would neither see it nor pay for it.
pub proof fn other_portions_make_no_difference(
  deposit: Amount,
  histories: [ItemHistory],
  a: Evidence,
  b: Evidence,
) {
  require a.stay == b.stay and a.findings == b.findings
  require every history in histories {
    lines_for(history.item, a.lines) == lines_for(history.item, b.lines)
  }

  claim prepare(deposit, histories, a) == prepare(deposit, histories, b)

  prove every history in histories { charges.assess(history, a) == charges.assess(history, b) } by {
    assessed_alike(history, a, b)
  }

  spec first = prepare(deposit, histories, a)
  spec second = prepare(deposit, histories, b)
  prove first.items == second.items
  spec damaged = first.items.filter(entry => entry.verdict == :new_damage)
  prove every entry in first.items {
    lines_for(entry.item, a.lines) == lines_for(entry.item, b.lines)
  }

  prove every entry in damaged {
    to_chase(entry, a.lines) == to_chase(entry, b.lines)
      and has_no_price(entry.item, a.lines) == has_no_price(entry.item, b.lines)
  } by {
    listed_alike(entry, a.lines, b.lines)
  }

  prove first.unpriced_damage == second.unpriced_damage
  prove first.estimates_needing_bill == second.estimates_needing_bill
}

proof fn assessed_alike(history: ItemHistory, a: Evidence, b: Evidence) {
  require a.stay == b.stay and a.findings == b.findings
  require lines_for(history.item, a.lines) == lines_for(history.item, b.lines)
  claim charges.assess(history, a) == charges.assess(history, b)

  narrow_first(
    history.item,
    a.lines,
    line => line.item_id == history.item.id and line.kind == :bill,
  )
  narrow_first(
    history.item,
    b.lines,
    line => line.item_id == history.item.id and line.kind == :bill,
  )
}

proof fn listed_alike(entry: Assessment, a: [RepairLine], b: [RepairLine]) {
  require lines_for(entry.item, a) == lines_for(entry.item, b)
  claim to_chase(entry, a) == to_chase(entry, b)
  claim has_no_price(entry.item, a) == has_no_price(entry.item, b)

  only_own_lines_count(entry.item, a)
  only_own_lines_count(entry.item, b)
}

proof fn only_own_lines_count(item: Item, lines: [RepairLine]) {
  spec own = lines_for(item, lines)
  claim lines.filter(line => needs_bill(line, item, lines))
    == own.filter(line => needs_bill(line, item, own))
  claim has_no_price(item, lines) == (own.size == 0)

  prove every line in lines { needs_bill(line, item, lines) == needs_bill(line, item, own) }
  narrow_first(item, lines, line => needs_bill(line, item, own))
}

// A filter that keeps only an item's lines can start from just those.
proof fn narrow_first(item: Item, lines: [RepairLine], keeps: fn(RepairLine) -> Bool) {
  require every line in lines {
    if keeps(line) { line.item_id == item.id }
  }

  claim lines.filter(keeps) == lines_for(item, lines).filter(keeps)

  if lines.size > 0 { narrow_first(item, lines[..lines.size - 1], keeps) }
}

spec fn lines_for(item: Item, lines: [RepairLine]) -> [RepairLine] {
  lines.filter(line => line.item_id == item.id)
}
