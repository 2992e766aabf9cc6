import flagsize { Build, ComponentCount, Conflict, fit }
import ./helpers { build }

fn conflict_text(count: ComponentCount, measured: [Build]) -> Text {
  _ = fit(count, measured) catch Conflict(conflict) { return "{conflict}" }
  "no conflict"
}

test "every flag set that has two sizes is reported, ahead of any other conflict" {
  square = [build([], 100), build([0], 110), build([1], 120), build([0, 1], 999)]
  again = [build([1], 120), build([2], 7), build([1], 121), build([1], 122), build([2], 1)]
  expect conflict_text(3, square[..] + again)
    == `these builds conflict: {1} is 120 bytes, {1} is 121 bytes; `
      + `these builds conflict: {2} is 7 bytes, {2} is 1 byte`
}

test "flag sets with two sizes are listed in the order that they first differed" {
  measured = [build([0], 10), build([1], 20), build([1], 21), build([0], 11)]
  expect fit(2, measured) fails Conflict(conflict)
    and conflict.groups == [[build([1], 20), build([1], 21)], [build([0], 10), build([0], 11)]]
}

test "a conflict leaves out the builds that have no part in it" {
  measured = [
    build([4], 5),
    build([0, 1, 2, 3], 50),
    build([0, 1], 20),
    build([0], 11),
    build([2, 3], 30),
    build([], 10),
  ]

  expect conflict_text(5, measured)
    == `these builds conflict: {} is 10 bytes, {0, 1} is 20 bytes, {2, 3} is 30 bytes, `
      + `{0, 1, 2, 3} is 50 bytes`
}

// The last build also conflicts with the base and the five single flags, which makes seven.
test "two components that interact are shown in four builds" {
  var measured = List<Build>.filled_by(5, flag => build([flag], 110))
  measured.extend([build([], 100), build([0, 1, 2, 3], 140), build([0, 1, 2, 3, 4], 157)])
  expect conflict_text(5, measured)
    == `these builds conflict: {} is 100 bytes, {4} is 110 bytes, {0, 1, 2, 3} is 140 bytes, `
      + `{0, 1, 2, 3, 4} is 157 bytes`
}

test "a conflict is as large as it has to be" {
  var measured = List<Build>.filled_by(3, flag => build([flag], 110))
  measured.extend([build([], 100), build([0, 1, 2], 131)])
  expect fit(3, measured) fails Conflict(conflict) and conflict.groups[0].size == 5
}

test "sizes at both ends of their range can conflict" {
  most = Int.max_value()
  measured = [build([], most), build([0], 0), build([1], 0), build([0, 1], most)]
  expect fit(2, measured) fails Conflict(conflict) and conflict.groups == [measured]
}

// Each three conflict with the base. By their masks alone, the busy ones would come first.
test "builds with few flags are preferred, however high their flags are" {
  (count, a, b, c, d) = each((10, 6, 7, 8, 9), (128, 63, 64, 126, 127))
  busy = [build([0, 1, 2], 130), build([3, 4, 5], 130), build([0, 1, 2, 3, 4, 5], 161)]
  simple = [build([a, b], 120), build([c, d], 120), build([a, b, c, d], 141)]
  base: List<Build> = [build([], 100)]
  expect fit(count, base + busy + simple) fails Conflict(conflict)
    and conflict.groups == [base + simple]
}

test "of two interactions, the one among builds with fewer flags is shown" {
  busy = [build([0, 1], 5), build([0, 1, 2], 6), build([0, 1, 3], 7), build([0, 1, 2, 3], 9)]
  simple = [build([], 100), build([64], 110), build([127], 120), build([64, 127], 131)]
  expect fit(128, busy[..] + simple) fails Conflict(conflict) and conflict.groups == [simple]
}
