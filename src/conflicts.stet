// What a caller is told when no costs fit, and what's promised of it. explain.stet finds one.
import ./builds { Build, has_remeasured_set, is_conflict_among, is_remeasured }
import ./bundles { has_at_most_sets }
import ./dependencies { has_fewest_flags, is_smaller_than_simplest }
import ./flags { ComponentCount }
import ./product { Product }
import ./remeasured { is_first_pair, is_remeasured_pair }
import ./squares { has_bundle_square, has_flag_square, is_flag_square }

// Measurements that no additive model explains. No costs fit all of the builds in any one group,
// but some do if any one of its builds is left out.
//
// There's a group of two for each flag set that was measured with different sizes. If there's no
// such set then there's one group, and others may come to light once that one is mended.
pub data Conflict { groups: List<List<Build>> }

pub Conflict is Shown {
  fn text(self) -> Text {
    @groups.map(group => "these builds conflict: {describe(group)}").join("; ")
  }
}

fn describe(group: [Build]) -> Text { group.map(build => "{build}").join(", ") }

// The claims on fitting are written in these terms, and so may a caller's be.

// Whether there's a group, and each is a conflict among measured builds with none to spare.
pub spec fn Conflict.is_real_in(self, product: Product, measured: [Build]) -> Bool {
  @groups.size > 0 and every group in @groups { is_conflict_among(product, group, measured) }
}

// Whether each flag set that was measured with two sizes has a group that's just such a pair.
pub spec fn Conflict.has_every_remeasured_set(self, measured: [Build]) -> Bool {
  every a in measured {
    every b in measured {
      if is_remeasured(a, b) {
        any group in @groups {
          is_remeasured_pair(group, measured) and group[0].flags == a.flags
        }
      }
    }
  }
}

// Whether the groups are of the first kind that the builds have. The kinds are pairs with the same
// flags, then four builds that give a flag two costs, and then a group of builds with few flags,
// which gives way only to a smaller one.
pub spec fn Conflict.is_preferred_in(self, product: Product, measured: [Build]) -> Bool {
  if has_remeasured_set(measured) {
    return @groups.all_distinct(group => group.first()?.flags)
      and every group in @groups { is_first_pair(group, measured) }
  }

  @groups.size == 1
    and if has_flag_square(product, measured) {
      is_flag_square(product, @groups[0])
    } else {
      has_fewest_flags(product, @groups[0], measured)
        or is_smaller_than_simplest(product, @groups[0].size, measured)
    }
}

// The same two, for a product that has just flags, as with `fit`.
pub spec fn Conflict.is_real(self, component_count: ComponentCount, measured: [Build]) -> Bool {
  @is_real_in(Product { component_count }, measured)
}

pub spec fn Conflict.is_preferred(
  self,
  component_count: ComponentCount,
  measured: [Build],
) -> Bool {
  @is_preferred_in(Product { component_count }, measured)
}

// Whether there are just four builds if two editions disagree on what a bundle adds. That's
// promised for up to 5,000 different flag sets, of which none has two sizes.
pub spec fn Conflict.shows_bundles_in_four(self, product: Product, measured: [Build]) -> Bool {
  if has_bundle_square(product, measured)
      and not has_remeasured_set(measured)
      and has_at_most_sets(measured, 5000) {
    @groups.size == 1 and @groups[0].size == 4
  }
}
