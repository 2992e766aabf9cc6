test "a shared interaction counts with any of its flags, and a joint one with all" {
  members = [0, 63, 64, 127]
  enabled = members.filter(_ => each(false, true))
  build = Flags.of(enabled + [1, 65])
  expect Interaction.shared(Flags.of(members)).counts_in(build) == (enabled.size > 0)
  expect Interaction.joint(Flags.of(members)).counts_in(build) == (enabled.size == 4)
}

test "an interaction needs two different flags" {
  flags = each(Flags {}, Flags.of([2]), Flags.of([2, 2]))
  interaction = each(Interaction.shared(flags), Interaction.joint(flags))
  expect interaction.check(3) fails TooFewFlags { interaction }
  Interaction.joint(Flags.of([0, 2])).check(3)
}

test "an unknown flag is reported ahead of there being too few" {
  expect Interaction.joint(Flags.of([5])).check(3) fails UnknownFlag { flag: 5, component_count: 3 }
}

expect "{Interaction.shared(Flags.of([3, 1]))}" == `shared {1, 3}`

expect "{TooFewFlags { interaction: :joint(Flags.of([2])) }}"
  == `joint {2} has too few flags, since an interaction needs two`
