type Flag = Int where 0 <= it < 128

test "a set has just the flags that it was made of" (numbers: List<Flag>) {
  flags = Flags.of(numbers.map(flag => Int(flag)))
  var distinct = numbers.map(flag => Int(flag)).sorted()
  distinct.dedup()
  expect flags.list() == distinct and flags.count() == distinct.size
  for flag in -1..=128 { expect flags.has(flag) == distinct.has(flag) }
}

expect Flags.of([0, 63, 64, 127]).mask == U128 { high: 1 << 63 | 1, low: 1 << 63 | 1 }
expect Flags.of([1, 64, 127]).without(64).without(2).without(-1) == Flags.of([1, 127])
expect Flags.of([1, 64]).union(Flags.of([1, 2, 127])) == Flags.of([1, 2, 64, 127])
expect "{Flags.of([127, 3, 0])} {Flags {}}" == `{0, 3, 127} {}`

test "a number that has no bit in the mask is rejected" {
  flag = each(Int.min_value(), -1, 128, Int.max_value())
  expect Flags.of([0, flag]) fails UnknownFlag { flag, component_count: 128 }
}

test "a flag is within a count only if it's below it" {
  for count in 0..=128 {
    for flag in 0..128 {
      flags = Flags.of([flag])
      if flag < count {
        flags.check_within(count)
      } else {
        expect flags.check_within(count) fails UnknownFlag { flag, component_count: count }
      }
    }
  }
}

expect "{UnknownFlag { flag: 4, component_count: 4 }}" == "there's no flag 4 among 4 components"
