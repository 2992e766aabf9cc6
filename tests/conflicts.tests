// When builds conflict, and what's shown for a flag set that has two sizes.
import flagsize { Build, Conflict, fit }
import ./helpers { build, conflict_text, dense_builds }

test "components that interact by a single byte conflict" {
  measured = [build([], 100), build([0], 110), build([1], 120), build([0, 1], 131)]
  expect fit(2, measured) fails Conflict(conflict) and conflict.groups == [measured]
}

test "sizes at both ends of their range can conflict" {
  most = Int.max_value()
  measured = [build([], most), build([0], 0), build([1], 0), build([0, 1], most)]
  expect fit(2, measured) fails Conflict(conflict) and conflict.groups == [measured]
}

test "a size that's one byte off is caught among dense builds" {
  set_time_limit(120s)
  var builds = dense_builds(130)
  builds[40].bytes += 1
  expect fit(128, builds) fails Conflict(conflict)
    and conflict.groups.size == 1
    and conflict.groups[0].has(builds[40])
}

test "every flag set that has two sizes is reported, ahead of any other conflict" {
  square = [build([], 100), build([0], 110), build([1], 120), build([0, 1], 999)]
  again = [build([1], 120), build([2], 7), build([1], 121), build([1], 122), build([2], 1)]
  expect conflict_text(3, square[..] + again)
    == `these builds conflict: {1} is 120 bytes, {1} is 121 bytes; `
      + `these builds conflict: {2} is 7 bytes, {2} is 1 byte`
}

test "flag sets with two sizes are listed in the order that they first differed" {
  measured = [build([0], 10), build([1], 20), build([1], 21), build([0], 11)]
  expect fit(2, measured) fails Conflict(conflict)
    and conflict.groups == [[build([1], 20), build([1], 21)], [build([0], 10), build([0], 11)]]
}

test "a set that was measured twice is found among dense builds that also conflict" {
  set_time_limit(120s)
  var builds = dense_builds(200)
  builds[40].bytes += 1
  again = Build { ..builds[150], bytes: 0 }
  expect fit(128, builds + [again]) fails Conflict(conflict)
    and conflict.groups == [[builds[150], again]]
}
