// Runs a million carts through the sale in festival.stet, and prints what its owner should know.
import promostack { Amount, Cart, Report, Sale, Spending }

import ./festival

fn main() {
  sale = festival.sale()
  report = promostack.run(sale, festival.carts(sale, 1_000_000))
  for line in summary(sale, report) { Console.print(line) }
}

fn summary(sale: Sale, report: Report) -> List<Text> {
  var lines: List<Text> = ["Spending"]
  for position, spending in report.by_promotion {
    lines.push(spending_line(sale.promotions[position].name, spending))
  }

  lines.push(spending_line("the whole sale", report.overall))
  lines.push("\nThe costliest of {report.combinations.size.with_commas()} combinations")
  for combination in report.combinations.first_items(5) {
    lines.push("  {names(sale, combination.promotions)}: {rupees(combination.spent)}")
  }

  lines.push("\nThe worst of {report.losses.size.with_commas()} kinds of money-losing cart")
  for loss in report.losses.first_items(5) {
    receipt = loss.example.receipt
    lost = "{rupees(loss.lost)} lost on {loss.carts.with_noun("cart", "carts")}"
    lines.push("  {names(sale, loss.promotions)}: {lost}")
    contents = contents_of(sale, loss.example.cart)
    lines.push("    {contents} pays {rupees(receipt.total)} and costs {rupees(receipt.cost)}")
  }

  lines
}

fn spending_line(name: Str, spending: Spending) -> Text {
  carts = spending.carts.with_commas().pad_start(9)
  line = "  {name.pad_end(22)} {carts} carts {rupees(spending.spent).pad_start(20)}"
  if spending.over_budget_at is some(cart) {
    "{line}  over budget at cart {cart.with_commas()}"
  } else {
    line
  }
}

fn names(sale: Sale, promotions: [Size]) -> Text {
  if promotions.is_empty() { return "no promotion" }
  promotions.map(position => sale.promotions[position].name).join(" + ")
}

fn contents_of(sale: Sale, cart: Cart) -> Text {
  cart.lines.map(line => "{line.quantity} x {sale.items[line.item].name}").join(", ")
}

fn rupees(amount: Amount) -> Text { "Rs {amount.text().with_commas()}" }
