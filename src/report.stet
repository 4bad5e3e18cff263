// A statement as plain text, for a person to read.
import unicode { Align }
import unwind { Figures, Item, Line, Money, Overlap, Share, Statement, YearChange }

pub fn text(statement: Statement) -> Text {
  sections = [
    "Years\n" + years_table(statement.years),
    "Offsets\n" + overlaps_table(statement.overlaps),
    "Schedule\n" + schedule_table(statement.schedule),
    "Balance on {statement.as_of}\n"
      + "Before: {who_owes(statement.balance_before)}\n"
      + "After:  {who_owes(statement.balance_after)}\n",
  ]
  sections.join("\n")
}

fn years_table(years: [YearChange]) -> Text {
  rows = years.flat_map(year => [
    figures_row("{year.year} before", year.before),
    figures_row("{year.year} after", year.after),
  ])
  headings = [
    "Year", "Tax", "Penalty", "Debt interest", "Credit interest", "Paid", "Refunded", "Balance",
  ]
  columns(headings, rows, first_number: 1)
}

fn figures_row(label: Str, figures: Figures) -> List<Text> {
  [
    label,
    shown(figures.tax),
    shown(figures.penalty),
    shown(figures.debt_interest),
    shown(figures.credit_interest),
    shown(figures.payments),
    shown(figures.refunds),
    shown(figures.balance),
  ]
}

fn overlaps_table(overlaps: [Overlap]) -> Text {
  rows = overlaps.map(overlap_row)
  columns(["From", "Through", "Debts", "Credits"], rows, first_number: 4)
}

fn overlap_row(overlap: Overlap) -> List<Text> {
  ["{overlap.from}", "{overlap.through}", listed(overlap.debts), listed(overlap.credits)]
}

fn listed(shares: [Share]) -> Text {
  shares.map(share => "{share.year}: {shown(share.amount)}").join("; ")
}

fn schedule_table(lines: [Line]) -> Text {
  headings = ["From", "Through", "Year", "Action", "Item", "Was", "Now", "Amount"]
  columns(headings, lines.map(line_row), first_number: 5)
}

fn line_row(line: Line) -> List<Text> {
  [
    "{line.from}",
    "{line.through}",
    "{line.year}",
    line.action.name,
    item_name(line.item),
    shown(line.was),
    shown(line.now),
    shown(line.amount),
  ]
}

table item_name(item: Item) -> Str {
  :debt_interest   => "debt interest"
  :credit_interest => "credit interest"
  :penalty         => "penalty"
}

fn who_owes(balance: Money) -> Text {
  if balance > 0 {
    "the taxpayer owes {shown(balance)}"
  } else if balance < 0 {
    "the office owes {shown(-balance)}"
  } else {
    "nothing is owed"
  }
}

// The columns from `first_number` on are aligned right.
fn columns(headings: [Str], rows: [List<Text>], first_number: Int) -> Text {
  if rows.is_empty() { return "None\n" }
  alignments =
    List.filled_by(headings.size, i => if i < first_number { Align.left } else { :right })
  unicode.format_table([headings.map(heading => Text(heading))] + rows, alignments)
}

fn shown(amount: Money) -> Text { amount.text().with_commas() }
