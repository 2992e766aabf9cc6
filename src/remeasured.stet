// Finds the flag sets that were measured with two sizes, which no interaction can explain.
import ./builds { Build, is_minimal_conflict, is_remeasured }
import ./flags { Flags }
import ./product { Product }
import ./squares { one_build_fits }

// For each flag set that has several sizes, returns its first build and the first that differs.
pub fn remeasured_pairs(measured: [Build]) -> List<List<Build>> {
  claim every pair in result {
    is_remeasured_pair(pair, measured) and is_first_pair(pair, measured)
  }

  claim every product: Product {
    every pair in result { is_minimal_conflict(product, pair) }
  } by {
    pairs_are_minimal(product, result)
  }

  claim result.all_distinct(pair => pair.first()?.flags)
  claim every a in measured {
    every b in measured {
      if is_remeasured(a, b) {
        any pair in result { pair.size == 2 and pair[0].flags == a.flags }
      }
    }
  }

  var firsts = Map<Flags, Build>(), pairs = Map<Flags, List<Build>>()
  for at, build in measured {
    invariant every flags, first in firsts { first.flags == flags and measured.has(first) }
    invariant every flags, pair in pairs {
      is_remeasured_pair(pair, measured) and pair[0].flags == flags
    }

    invariant every flags, first in firsts {
      measured.first_where(other => other.flags == flags) == first
    }

    invariant every seen in measured[..at] { firsts.has(seen.flags) }
    invariant every _, pair in pairs { is_first_pair(pair, measured) }
    invariant every seen in measured[..at] {
      pairs.has(seen.flags) or firsts.get(seen.flags) == seen
    }

    first = firsts.get_or_insert(build.flags, build)
    if first.bytes != build.bytes and not pairs.has(build.flags) {
      pairs[build.flags] = [first, build]
    }
  }

  pairs.values()
}

// The claims above are written in these terms.

pub spec fn is_remeasured_pair(pair: [Build], measured: [Build]) -> Bool {
  pair.size == 2
    and is_remeasured(pair[0], pair[1])
    and measured.has(pair[0])
    and measured.has(pair[1])
}

// Whether these are a flag set's first measurement, and the first that differs from it.
pub spec fn is_first_pair(pair: [Build], measured: [Build]) -> Bool {
  pair.size == 2
    and measured.first_where(build => build.flags == pair[0].flags) == pair[0]
    and measured.first_where(build => is_remeasured(pair[0], build)) == pair[1]
}

proof fn pairs_are_minimal(product: Product, pairs: [List<Build>]) {
  require every pair in pairs { pair.size == 2 and is_remeasured(pair[0], pair[1]) }
  claim every pair in pairs { is_minimal_conflict(product, pair) } by {
    one_build_fits(product, pair[0])
    one_build_fits(product, pair[1])
  }
}
