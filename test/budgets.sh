#!/bin/sh
# Compares what it costs to report budgets and to enforce them, on the sales in bench/budgets.stet.
# Each sale gets a new process, since a program's peak memory never falls.
set -eu

stet build bench/budgets.stet -o tmp/budgets

# Takes a unit and a shape, and sets what that shape took when reported and when enforced.
measure() {
  both=$(tmp/budgets "$1" "$2")
  reported=${both% *} enforced=${both#* }
  echo "$2: $reported $1 reported, $enforced enforced"
}

status=0
for shape in large_mailing coupons_in_order coupons_at_random half_spent_already coupons_that_last; do
  measure kilobytes $shape
  if [ "$enforced" -gt $((2 * reported)) ]; then
    echo "  enforcing took over twice the memory"
    status=1
  fi
done

# Reporting should take at most about twice as long, and the rest allows for a busy machine.
for shape in one_after_another all_at_the_end all_on_every_line too_long_for_lanes many_batches; do
  measure microseconds $shape
  if [ "$reported" -gt $((3 * enforced)) ]; then
    echo "  reporting took over three times as long"
    status=1
  fi
done

exit $status
