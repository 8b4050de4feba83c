// Times a shop that tries 20 drafts of its sale on the same million carts. It asks for the report
// on each draft, and for every cart's total on the last.
import promostack { Report }

import ./drafts { draft_count }

const rounds = 5

fn main() {
  items = drafts.catalogue()
  sales = List.filled_by(draft_count, number => drafts.draft(items, number))
  carts = drafts.carts(1_000_000)
  for round in 0..rounds {
    start = Clock.monotonic()
    for sale in sales {
      report = promostack.run(sale, carts)
      if round == 0 { Console.print(summary(report)) }
    }

    reported = Clock.monotonic()
    totals = promostack.totals(sales[draft_count - 1], carts)
    Log.line("reports in {reported - start}, totals in {Clock.monotonic() - reported}")
    if round == 0 {
      Console.print("the last draft's totals come to {totals.sum()}")
    }
  }
}

fn summary(report: Report) -> Text {
  run_out = report.by_promotion.count(spending => spending.over_budget_at is not none)
  losing = report.losses.sum(loss => loss.carts)
  "spent {report.overall.spent} in {report.combinations.size} combinations, "
    + "{run_out} budgets ran out, {losing} carts lost in {report.losses.size} ways"
}
