#!/bin/sh
# Adds the package to a new program, and releases that. Run it from the package's folder.
#
# A caller's release proves the package's claims again, so it can fail where the package's own passes.
set -eu

package=$PWD
folder=$(mktemp -d)
trap 'rm -rf "$folder"' EXIT

stet new "$folder/shop" tool > /dev/null
cd "$folder/shop"
rm src/rules.stet src/main.tests test/run.sh
stet add "$package" shop/promostack > /dev/null

# Releases src/main.stet, and expects it to print this.
expect_release() {
  stet release
  printed=$(out/main)
  if [ "$printed" != "$1" ]; then
    printf 'expected:\n%s\nprinted:\n%s\n' "$1" "$printed"
    exit 1
  fi
}

# Prints README.md's first block in this language.
first_block() {
  awk -v fence="\`\`\`$1" 'inside && /^```/ { exit } inside; $0 == fence { inside = 1 }' \
    "$package/README.md"
}

first_block stet > src/main.stet
expect_release "$(first_block text)"

# Writes a program that prints each of these expressions.
write_caller() {
  cat <<'END'
import shop/promostack { Cart, Item, Line, Promotion, Sale }

const sale = Sale {
  items: [Item { name: "Kurta", price: 1000, cost: 750 }],
  promotions: [Promotion { name: "Gift", benefit: :amount_off(300), budget: 300 }],
  enforces_budgets: true,
}

const cart = Cart { lines: [Line { item: 0 }] }

fn main() {
END
  printf '  Console.print("{%s}")\n' "$@"
  echo '}'
} > src/main.stet

# Each call is followed by its answer.
set -- \
  'promostack.run(sale, [cart, cart]).revenue' 1700.00 \
  'promostack.totals(sale, [cart, cart])' '[700.00, 1000.00]' \
  'promostack.price(sale, cart).total' 700.00 \
  'promostack.price_without(sale, cart, [0]).total' 1000.00 \
  'promostack.run(sale, [cart, cart]).off_for(1)' '[0]'

write_caller "$1" "$3" "$5" "$7" "$9"
expect_release "$(printf '%s\n' "$2" "$4" "$6" "$8" "${10}")"

# What a release has to prove depends on which calls the program makes, so each is tried alone too.
while [ $# -gt 0 ]; do
  write_caller "$1"
  expect_release "$2"
  shift 2
done
