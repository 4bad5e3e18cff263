part of schedule

proof fn one_more_stretch(compared: [Comparison], first: Int, at: Int) {
  require are_sound(compared) and 0 <= first <= at < compared.size

  claim was_before(compared, at + 1) == was_before(compared, at) + compared[at].was.units
  claim now_before(compared, at + 1) == now_before(compared, at) + compared[at].now.units
  claim 0 <= now_before(compared, first) <= now_before(compared, at)
  claim now_before(compared, at + 1) <= money.max_amount.units
}

proof fn is_joined(line: Line, compared: [Comparison], first: Int, end: Int, least: Money) {
  require line.joins(compared, first, end, least)

  claim line.is_joined_from(compared, least)
}

proof fn one_more_line(lines: [Line], next: Line) {
  require lists_days_once(lines) and every line in lines { line.through < next.from }

  claim lists_days_once(lines + [next])
}

proof fn one_more_year(lines: [Line], debt: [Line], credit: [Line], penalty: [Line], year: Year) {
  require lists_days_once(lines) and lines.all(line => line.year != year)
  require lists_days_once(debt)
    and debt.all(line => line.year == year and line.item == :debt_interest)
  require lists_days_once(credit)
    and credit.all(line => line.year == year and line.item == :credit_interest)
  require lists_days_once(penalty)
    and penalty.all(line => line.year == year and line.item == :penalty)

  claim lists_days_once(lines + debt + credit + penalty)

  one_more_item(lines, debt, year, :debt_interest)
  one_more_item(lines + debt, credit, year, :credit_interest)
  one_more_item(lines + debt + credit, penalty, year, :penalty)
}

proof fn one_more_item(lines: [Line], added: [Line], year: Year, item: Item) {
  require lists_days_once(lines) and lines.all(line => line.year != year or line.item != item)
  require lists_days_once(added) and added.all(line => line.year == year and line.item == item)

  claim lists_days_once(lines + added)
}

proof fn lines_are_of(
  lines: [Line],
  compared: [Comparison],
  ledgers: Ledgers,
  at: Int,
  item: Item,
  least: Money,
) {
  require 0 <= at < ledgers.after.books.size and are_of(compared, ledgers, at, item)
  require every line in lines {
    line.year == ledgers.after.books[at].year.year
      and line.item == item
      and line.is_joined_from(compared, least)
  }

  claim every line in lines { line.is_of(ledgers, at, least) } by {
    prove every first in 0..compared.size {
      every end in 0..=compared.size {
        if line.joins(compared, first, end, least) { line.is_of(ledgers, at, least) }
      }
    } by {
      prove is_run_of(compared, first, end, ledgers, at, item)
      prove least > 0 or end == first + 1 by { prove growth(compared, first, first + 1).abs() >= 0 }
    }
  }
}
