// Sets of build flags. Flags are numbered from 0, and a set is a mask with a bit for each.
import u128 { U128 }

const max_components = 128

// How many optional components a product has. Its flags are the numbers below that count.
pub type ComponentCount = Int where 0 <= it <= max_components

// A flag that isn't one of the numbers below `component_count`.
pub data UnknownFlag { flag: Int, component_count: ComponentCount }

pub UnknownFlag is Shown {
  fn text(self) -> Text {
    "there's no flag {@flag} among {@component_count.with_noun("component", "components")}"
  }
}

// The flags that are enabled in a build. Flag n is bit n of the mask.
pub data Flags { mask: U128 = u128.zero }

pub Flags is Shown {
  fn text(self) -> Text { "\{{@list().map(flag => "{flag}").join(", ")}}" }
}

// Returns the set of these flags, which may be in any order and may repeat.
pub fn Flags.of(flags: [Int]) -> Flags fails UnknownFlag {
  claim never panics
  claim fails == flags.any(flag => flag < 0 or flag >= 128)
  claim if fails unknown { flags.has(unknown.flag) and not (0 <= unknown.flag < 128) }
  claim if succeeds {
    every flag: Int { result.has(flag) == flags.has(flag) }
  }

  var mask = u128.zero
  for flag in flags {
    if not (0 <= flag < max_components) {
      fail UnknownFlag { flag, component_count: max_components }
    }

    mask = mask.bit_or(only(flag))
  }

  Flags { mask }
}

// Returns every set of two flags, in order of the lower flag and then the higher.
pub fn all_pairs(component_count: ComponentCount) -> List<Flags> {
  claim every flags: Flags { result.has(flags) == flags.is_pair(component_count) }
  claim are_in_order(result)

  var pairs = List<Flags>()
  for low in 0..component_count {
    for high in low + 1..component_count {
      invariant are_in_order(pairs)
      invariant every flags: Flags {
        pairs.has(flags)
          == (flags.is_pair(component_count)
            and (flags.lowest() < low or (flags.lowest() == low and flags.highest() < high)))
      }

      next = pair(low, high)
      prove every flags: Flags {
        if flags.is_pair(component_count) and flags.lowest() == low and flags.highest() == high {
          flags == next
        }
      } by {
        same_flags_are_equal(flags, next)
      }

      pairs.push(next)
    }
  }

  pairs
}

fn pair(low: Int, high: Int) -> Flags {
  require 0 <= low < high < max_components
  claim every flag: Int { result.has(flag) == (flag == low or flag == high) }
  claim result.lowest() == low and result.highest() == high
  claim result.count() == 2

  flags = Flags { mask: only(low).bit_or(only(high)) }
  prove every flag in 0..128 { flags.has(flag) == (flag == low or flag == high) }
  prove flags.has(low) and flags.has(high)
  flags
}

pub fn Flags.has(self, flag: Int) -> Bool {
  match flag {
    0..=63 => (@mask.low >> flag) & 1 == 1
    64..=127 => (@mask.high >> (flag - 64)) & 1 == 1
    else => false
  }
}

pub fn Flags.count(self) -> Int { @mask.count_ones() }

pub fn Flags.without(self, flag: Int) -> Flags {
  claim every other: Int { result.has(other) == (@has(other) and other != flag) }

  if not @has(flag) { return self }
  Flags { mask: @mask.bit_xor(only(flag)) }
}

pub fn Flags.union(self, other: Flags) -> Flags {
  claim every flag: Int { result.has(flag) == (@has(flag) or other.has(flag)) }

  Flags { mask: @mask.bit_or(other.mask) }
}

// Returns the flags that are in just one of the two sets.
internal fn Flags.differences(self, other: Flags) -> Flags {
  claim every flag: Int { result.has(flag) == (@has(flag) != other.has(flag)) }

  Flags { mask: @mask.bit_xor(other.mask) }
}

// Returns the enabled flags, lowest first.
pub fn Flags.list(self) -> List<Int> {
  claim every flag: Int { result.has(flag) == @has(flag) }

  var flags = List<Int>()
  for flag in 0..@mask.bit_width() {
    if @has(flag) { flags.push(flag) }
  }

  flags
}

// Fails with the lowest flag that a product with so many components doesn't have.
pub fn Flags.check_within(self, component_count: ComponentCount) fails UnknownFlag {
  claim succeeds == @is_within(component_count)
  claim if fails unknown { unknown.is_lowest_in(self, component_count) }

  for flag in component_count..@mask.bit_width() {
    if @has(flag) { fail UnknownFlag { flag, component_count } }
  }
}

fn only(flag: Int) -> U128 { U128 { low: 1 }.shl(flag) }

pub spec fn Flags.is_within(self, component_count: Int) -> Bool {
  every flag in 0..128 {
    if @has(flag) { flag < component_count }
  }
}

pub spec fn Flags.lowest(self) -> Int {
  opaque

  claim 0 <= result < 128 and every flag in 0..128 {
    if @has(flag) { @has(result) and result <= flag }
  }

  range_list(0, 128).find_where(flag => @has(flag)) else 0
}

pub spec fn Flags.highest(self) -> Int {
  opaque

  claim 0 <= result < 128 and every flag in 0..128 {
    if @has(flag) { @has(result) and result >= flag }
  }

  range_list(0, 128).find_last_where(flag => @has(flag)) else 0
}

// Whether these are just two different flags, of a product with so many components.
pub spec fn Flags.is_pair(self, component_count: Int) -> Bool {
  opaque

  0 <= @lowest() < @highest() < component_count
    and every flag in 0..128 { @has(flag) == (flag == @lowest() or flag == @highest()) }
}

// Whether a pair has a lower first flag than another, or the same first flag and a lower second.
pub spec fn Flags.precedes(self, other: Flags) -> Bool {
  @lowest() < other.lowest() or (@lowest() == other.lowest() and @highest() < other.highest())
}

pub spec fn are_in_order(pairs: [Flags]) -> Bool {
  every j in 0..pairs.size {
    every i in 0..j { pairs[i].precedes(pairs[j]) }
  }
}

// Whether this names the lowest of the flags that a product with so many components doesn't have.
pub spec fn UnknownFlag.is_lowest_in(self, flags: Flags, component_count: ComponentCount) -> Bool {
  @component_count == component_count
    and @flag >= component_count
    and flags.has(@flag)
    and every lower in component_count..@flag { not flags.has(lower) }
}

// A flag that's in just one of two different sets.
pub spec fn differing_flag(a: Flags, b: Flags) -> Int {
  opaque

  require a != b
  claim 0 <= result < 128 and a.has(result) != b.has(result)

  proof same_flags_are_equal(a, b)

  range_list(0, 128).first_where(flag => a.has(flag) != b.has(flag)) else 0
}

pub proof fn pair_is_two_flags(flags: Flags, component_count: Int) {
  require flags.is_pair(component_count)
  claim flags.is_within(component_count) and flags.count() == 2

  same_flags_are_equal(flags, pair(flags.lowest(), flags.highest()))
}

pub proof fn same_flags_are_equal(a: Flags, b: Flags) {
  claim if every flag in 0..128 { a.has(flag) == b.has(flag) } { a == b }
}
