// Runs sample carts through a sale's ordered promotions, to find the combinations that sell below
// cost or exhaust a budget.

pub module

import ./pricing
import ./sale as terms

pub type Rate = terms.Rate

pub type Rupees = terms.Rupees
pub type Amount = terms.Amount
pub type Percent = terms.Percent
pub type Quantity = terms.Quantity
pub type Item = terms.Item
pub type Benefit = terms.Benefit
pub type Promotion = terms.Promotion
pub type Sale = terms.Sale
pub type Line = terms.Line
pub type Cart = terms.Cart

pub type Receipt = pricing.Receipt
pub type Saving = pricing.Saving
pub type CartProblem = pricing.CartProblem

// Prices one cart, and shows what each promotion gave and how the discount falls on its lines.
pub fn price(sale: Sale, cart: Cart) -> Receipt fails CartProblem { pricing.price(sale, cart) }
