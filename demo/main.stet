// Runs a million carts through the sale in festival.stet, and prints what its owner should know.
// It does so twice: with the budgets only reported, and then with them enforced.
import promostack { Amount, Cart, Example, Report, Sale, Spending }

import ./festival

fn main() {
  sale = festival.sale()
  carts = festival.carts(sale, 1_000_000)
  for way in [sale, Sale { ..sale, enforces_budgets: true }] {
    for line in summary(way, promostack.run(way, carts)) { Console.print(line) }
    Console.print("")
  }
}

fn summary(sale: Sale, report: Report) -> List<Text> {
  title = if sale.enforces_budgets { "WITH BUDGETS ENFORCED" } else { "WITH BUDGETS ONLY REPORTED" }
  all_lost = rupees(report.losses.sum(loss => loss.lost))
  var lines: List<Text> = [
    title,
    "Revenue is {rupees(report.revenue)}, and {all_lost} is lost on carts below cost",
    "\nSpending",
  ]
  for position, spending in report.by_promotion {
    lines.push(spending_line(sale.promotions[position].name, spending))
  }

  lines.push(spending_line("the whole sale", report.overall))
  lines.push("\nThe costliest of {report.combinations.size.with_commas()} combinations")
  for combination in report.combinations.first_items(5) {
    lines.push("  {names(sale, combination.promotions)}: {rupees(combination.spent)}")
  }

  lines.push("\nThe worst of {report.losses.size.with_commas()} kinds of money-losing cart")
  for loss in report.losses.first_items(5) {
    receipt = loss.example.receipt
    lost = "{rupees(loss.lost)} lost on {loss.carts.with_noun("cart", "carts")}"
    lines.push("  {names(sale, loss.promotions)}: {lost}")
    contents = contents_of(sale, loss.example.cart)
    lines.push("    {contents} pays {rupees(receipt.total)} and costs {rupees(receipt.cost)}")
    off = report.off_for(loss.example.from_cart)
    if not off.is_empty() { lines.push(off_line(sale, loss.example, off)) }
  }

  lines
}

fn off_line(sale: Sale, example: Example, off: [Size]) -> Text {
  which: Text = if off.size == sale.promotions.size { "every promotion" } else { names(sale, off) }
  "    from cart {example.from_cart.with_commas()}, with {which} off"
}

fn spending_line(name: Str, spending: Spending) -> Text {
  carts = spending.carts.with_commas().pad_start(9)
  line = "  {name.pad_end(22)} {carts} carts {rupees(spending.spent).pad_start(20)}"
  if spending.over_budget_at is some(cart) {
    "{line}  over budget at cart {cart.with_commas()}"
  } else {
    line
  }
}

fn names(sale: Sale, promotions: [Size]) -> Text {
  if promotions.is_empty() { return "no promotion" }
  promotions.map(position => sale.promotions[position].name).join(" + ")
}

fn contents_of(sale: Sale, cart: Cart) -> Text {
  cart.lines.map(line => "{line.quantity} x {sale.items[line.item].name}").join(", ")
}

fn rupees(amount: Amount) -> Text { "Rs {amount.text().with_commas()}" }
