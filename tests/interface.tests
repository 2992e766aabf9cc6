// What the calls reject, and what a caller's types can rely on.
import flagsize {
  Answer, Build, ByteCount, ComponentCount, Conflict, Flags, Model, UnknownFlag, fit,
}
import ./helpers { answer, build, singles }

test "a flag outside the declared count is rejected" {
  count = each(0, 5, 64, 127)
  unknown = UnknownFlag { flag: count, component_count: count }
  measured = [build([], 1), build([], 2), build([count], 3)]
  expect fit(count, measured) fails UnknownFlag(found) and found == unknown
  expect fit(count, [build([], 1)]).size_of(Flags.of([count])) fails unknown
  expect fit(count, []).cost_of(count) fails unknown
  expect fit(count, []).cost_of(-1) fails UnknownFlag { flag: -1, component_count: count }
}

test "the unknown flag that's named is the lowest, in the first build that has any" {
  measured = [build([0, 3], 1), build([2, 127, 9, 70], 2), build([4], 3), build([100], 4)]
  expect fit(4, measured) fails UnknownFlag { flag: 9, component_count: 4 }
  expect fit(10, measured) fails UnknownFlag { flag: 70, component_count: 10 }
  expect fit(4, []).size_of(measured[1].flags) fails UnknownFlag { flag: 9, component_count: 4 }
}

test "the number that's named in a list of flags is the first bad one, and not the lowest" {
  expect Flags.of([5, 200, -1, 128]) fails unknown
    and "{unknown}" == "there's no flag 200 among 128 components"
}

test "a size and a component count are checked against their ranges" {
  expect ByteCount.of(-1) is none
  expect ByteCount.of(0) == 0 and ByteCount.of(Int.max_value()) == Int.max_value()
  expect ComponentCount.of(-1) is none and ComponentCount.of(129) is none
  expect ComponentCount.of(0) == 0 and ComponentCount.of(128) == 128
}

test "one byte and one component are singular" {
  model = fit(1, [build([], 0), build([0], 1)])
  expect answer(model, [0]) == "1 byte"
  expect answer(model, [1]) fails unknown and "{unknown}" == "there's no flag 1 among 1 component"
}

// This only compiles while `fit` has no other failure.
fn size_of_first_two(measured: [Build]) -> Text fails UnknownFlag | Conflict {
  answer(fit(3, measured), [0, 1])
}

test "a caller of fit needn't handle any failure about interactions" {
  expect size_of_first_two(singles()) == "1,500 bytes"
}

// This only compiles while `size_of` can stand for a function of just the flags.
type Sizer { size_of: fn(Model, Flags) -> Answer fails UnknownFlag }

test "size_of can be stored as a function that takes no usual flags" {
  sizer = Sizer { size_of: Model.size_of }
  expect sizer.size_of(fit(4, singles()[..3]), Flags.of([0, 2])) == :measure(Flags.of([2]))
}
