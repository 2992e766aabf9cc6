// Sizes, costs and conflicts when interactions are declared.
import flagsize {
  Build, Conflict, Flags, Interaction, NotDeclared, TooFewFlags, UnknownFlag, fit, fit_with,
}
import ./helpers { answer, build, joint, shared_by, singles }

// Flags 0 and 1 are 150 bytes smaller together than apart.
fn overlapping() -> List<Build> { singles() + [build([0, 1], 1350)] }

test "builds conflict while their interaction isn't declared" {
  square: List<Build> = [build([], 1000), build([0], 1200), build([1], 1300), build([0, 1], 1350)]
  expect fit(3, overlapping()) fails Conflict(conflict) and conflict.groups == [square]
  expect fit_with(3, overlapping(), []) fails Conflict(conflict) and conflict.groups == [square]
}

test "a joint interaction counts when all of its flags are on, however often it's declared" {
  model = fit_with(3, overlapping(), List.filled(each(1, 2), joint([0, 1])))
  expect model.cost_of_interaction(joint([0, 1]))?.to_int() == -150
  expect model.cost_of(0)?.to_int() == 200
  expect answer(model, [0, 1, 2]) == "1,380 bytes"
}

test "a shared interaction counts once, and isn't part of its flags' own costs" {
  model = fit_with(3, overlapping(), [shared_by([0, 1])])
  expect model.cost_of_interaction(shared_by([0, 1]))?.to_int() == 150
  expect model.cost_of(0)?.to_int() == 50 and model.cost_of(1)?.to_int() == 150
  expect answer(model, [0, 1, 2]) == "1,380 bytes"
}

test "a size can be known while two interactions can't be told apart" {
  model = fit_with(3, overlapping(), [shared_by([0, 1]), joint([0, 1])])
  expect model.cost_of_interaction(each(shared_by([0, 1]), joint([0, 1]))) is none
  expect model.cost_of(0) is none and model.cost_of(1) is none
  expect model.cost_of(2)?.to_int() == 30
  expect answer(model, [0, 1, 2]) == "1,380 bytes"
}

test "a flag's cost and an interaction's can be fractions of a byte" {
  sets: List<List<Int>> = [[0, 1], [1, 2], [0, 2], [0, 1, 2]]
  measured = [build([], 100)] + sets.map(flags => build(flags, 101))
  model = fit_with(3, measured, [joint([0, 1, 2])])
  expect model.cost_of(0) is some(cost) and "{cost}" == "1/2"
  expect model.cost_of_interaction(joint([0, 1, 2])) is some(cost) and "{cost}" == "-1/2"
  expect answer(model, [0, 1, 2]) == "101 bytes"
  expect answer(model, [0]) == "201/2 bytes, which no build can be"
}

test "a flag stays in what to measure while its interaction's cost is open" {
  expect answer(fit_with(3, singles(), []), [0, 1, 2]) == "1,530 bytes"

  model = fit_with(3, singles(), [joint([0, 1])])
  expect model.cost_of(0)?.to_int() == 200
  expect model.cost_of_interaction(joint([0, 1])) is none
  expect answer(model, [0, 2]) == "1,230 bytes"
  expect answer(model, [0, 1, 2]) == `unknown until {0, 1} is measured`

  // It stays even where the interaction doesn't count, and goes once its cost is known.
  expect answer(fit_with(4, singles(), [joint([0, 1])]), [0, 2, 3])
    == `unknown until {0, 3} is measured`
  expect answer(fit_with(4, overlapping(), [joint([0, 1])]), [0, 1, 3])
    == `unknown until {3} is measured`
}

test "three flags can share a library, which glue code wouldn't explain" {
  measured = [
    build([], 1000),
    build([0], 1600),
    build([1], 1700),
    build([2], 1800),
    build([0, 1], 1800),
  ]
  model = fit_with(3, measured, [shared_by([0, 1, 2])])
  expect model.cost_of_interaction(shared_by([0, 1, 2]))?.to_int() == 500
  expect answer(model, [1, 2]) == "2,000 bytes" and answer(model, [0, 1, 2]) == "2,100 bytes"
  expect fit_with(3, measured, [joint([0, 1, 2])]) fails Conflict(conflict)
    and conflict.groups == [measured[..3] + [measured[4]]]
}

test "a conflict is one that the declared interactions don't explain" {
  measured = overlapping() + [build([0, 2], 1240)]
  expect fit_with(3, measured, []) fails Conflict(_)
  expect fit_with(3, measured, [joint([0, 1])]) fails Conflict(conflict)
    and conflict.groups
      == [[build([], 1000), build([0], 1200), build([2], 1030), build([0, 2], 1240)]]
}

test "a conflict can need more builds than the component count plus two" {
  measured = overlapping() + [build([0, 2], 1240), build([1, 2], 1320), build([0, 1, 2], 1381)]
  pairs = [joint([0, 1]), joint([0, 2]), joint([1, 2])]
  expect fit_with(3, measured, pairs) fails Conflict(conflict) and conflict.groups == [measured]
}

test "no interaction explains a set that has two sizes" {
  twice: List<Build> = [build([0, 2], 1230), build([0, 2], 1231)]
  declared: List<Interaction> = [joint([0, 1]), joint([0, 2]), shared_by([0, 2]), joint([0, 1, 2])]
  measured = singles() + [build([0, 1, 2], 1380)] + twice
  expect fit_with(3, measured, declared.filter(_ => each(false, true))) fails Conflict(conflict)
    and conflict.groups == [twice]
}

test "interactions are checked in the order given, ahead of builds" {
  measured = singles() + [build([5], 1000)]
  (unknown, lone) = (shared_by([1, 3, 4]), joint([2]))
  expect fit_with(3, measured, [unknown]) fails UnknownFlag { flag: 3, component_count: 3 }
  expect fit_with(3, measured, [unknown, lone]) fails UnknownFlag { flag: 3, component_count: 3 }
  expect fit_with(3, measured, [lone, unknown]) fails TooFewFlags { interaction: lone }
  expect fit_with(3, measured, [joint([0, 1])]) fails UnknownFlag { flag: 5, component_count: 3 }
}

test "only a declared interaction has a cost" {
  model = fit_with(3, singles(), [joint([0, 1])])
  interaction = each(shared_by([0, 1]), joint([0, 1, 2]), joint([0]), joint([0, 5]))
  expect model.cost_of_interaction(interaction) fails NotDeclared { interaction }
  expect fit(3, singles()).cost_of_interaction(joint([0, 1])) fails NotDeclared { .. }

  // Its cost comes just after the flags', but it isn't one more flag.
  expect model.cost_of(3) fails UnknownFlag { flag: 3, component_count: 3 }
}

expect "{NotDeclared { interaction: shared_by([0, 1]) }}" == `shared {0, 1} wasn't declared`
