#!/bin/sh
# Compares what it costs to report budgets and to enforce them, on the sales in bench/budgets.stet.
set -eu

stet build bench/budgets.stet -o tmp/budgets

# Sets the time and the memory for each way of running this shape.
measure() {
  reported=$(tmp/budgets "$1" reported)
  enforced=$(tmp/budgets "$1" enforced)
  reported_ms=${reported% *} reported_kb=${reported#* }
  enforced_ms=${enforced% *} enforced_kb=${enforced#* }
  echo "$1: reported $reported_ms ms, $reported_kb KB; enforced $enforced_ms ms, $enforced_kb KB"
}

status=0
for shape in coupons_in_order coupons_at_random half_spent_already coupons_that_last; do
  measure $shape
  if [ "$enforced_kb" -gt $((2 * reported_kb)) ]; then
    echo "  enforcing took over twice the memory"
    status=1
  fi
done

# Reporting should take at most about twice as long, and the rest allows for a busy machine.
for shape in all_at_the_end all_on_every_line too_long_for_lanes many_batches; do
  measure $shape
  if [ "$reported_ms" -gt $((3 * enforced_ms)) ]; then
    echo "  reporting took over three times as long"
    status=1
  fi
done

exit $status
