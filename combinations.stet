// Lists the combinations of promotions that the carts got.

import parallel

import ./keys { Keys }
import ./ledger { Group, Ledger }
import ./ranking { Ranking, order_of, rank }
import ./rules { Visit, kind_of }
import ./sale { Amount, Rupees, Sale }
import ./tally { lists_the_kinds }

// The carts that got exactly these promotions, which are positions in the sale's promotions.
pub data Combination { promotions: List<Size>, carts: Size, spent: Amount }

// It frees the ledger's sheets, before the list needs their memory.
pub fn combinations_of(
  sale: Sale,
  edit ledger: Ledger,
  visits: ProofOnly<List<Visit>>,
) -> List<Combination> {
  proved require lists_the_kinds(sale, visits, ledger)
  claim are_the_combinations_in(sale, visits, result)

  ranking = rank_spending(sale, ledger, visits)
  proof ranking.has_all_in_bands()
  ledger.sheets.clear()
  describe_all(ranking, ledger.keys)
}

fn rank_spending(sale: Sale, ledger: Ledger, visits: ProofOnly<List<Visit>>) -> Ranking<()> {
  proved require lists_the_kinds(sale, visits, ledger)
  claim every cart in visits { result.has_kind(ledger.keys, kind_of(sale, cart)) }

  claim every group: Group<()> {
    if result.has(group) {
      any cart in visits { kind_of(sale, cart) == group.kind(ledger.keys) }
    }
  }

  rank(ledger, _ => ())
}

fn describe_all(take ranking: Ranking<()>, keys: Keys) -> List<Combination> {
  require ranking.bounds.first() == 0
  claim describe_bands(result, result.size, ranking, ranking.bounds.size - 1, keys)

  var combinations = List.filled(ranking.size(), Combination { promotions: [], carts: 0, spent: 0 })
  parallel.parts(edit combinations, ranking.bounds, (band, edit part) => {
    invariant describe_bands(combinations, ranking.bounds[band], ranking, band, keys)

    describe(ranking.groups_in_band(band), keys, edit part)
    prove have_band(part, ranking, band, keys)
  })

  combinations
}

// Describes the groups in their final order.
fn describe(groups: [Group<()>], keys: Keys, edit combinations: [Combination]) {
  require combinations.size == groups.size
  claim every each in combinations {
    any group in groups { group.kind(keys) == each.promotions }
  }

  claim every group in groups {
    any each in combinations { group.kind(keys) == each.promotions }
  }

  order = order_of(groups)
  for at, position in order {
    group = groups[Int(position)]
    combinations[at] = Combination {
      promotions: keys.promotions(group.key, group.first),
      carts: group.carts,
      spent: Rupees.units(group.paise),
    }
  }
}

// Every cart's combination is listed, and every listed one is some cart's.
pub spec fn are_the_combinations_in(sale: Sale, carts: [Visit], all: [Combination]) -> Bool {
  (every cart in carts {
    any each in all { kind_of(sale, cart) == each.promotions }
  })
    and every each in all {
      any cart in carts { kind_of(sale, cart) == each.promotions }
    }
}

// The first `count` combinations are those of the groups in the first `bands` bands.
spec fn describe_bands(
  all: [Combination],
  count: Int,
  ranking: Ranking<()>,
  bands: Int,
  keys: Keys,
) -> Bool {
  0 <= count <= all.size
    and bands < ranking.bounds.size
    and (every at in 0..count {
      any group: Group<()> {
        ranking.has(group) and group.kind(keys) == all[at].promotions
      }
    })
    and every band in 0..bands {
      (start, end) = (ranking.bounds[band], ranking.bounds[band + 1])
      0 <= start <= end <= count and have_band(all[start..end], ranking, band, keys)
    }
}

spec fn have_band(part: [Combination], ranking: Ranking<()>, band: Int, keys: Keys) -> Bool {
  opaque

  every group: Group<()> {
    if ranking.has_in(band, group) {
      any each in part { group.kind(keys) == each.promotions }
    }
  }
}
