// Hides a small conflict between two interacting components among builds that make larger ones.
import flagsize { Conflict, Flags, fit }
import random
import ./samples { Sample }

const count = 32

// The product's sizes are additive, except that flags 0 and 1 share some code.
fn overlapping(take costs: List<Int>) -> Sample {
  Sample { base: 1000, costs }.with_saving(0, 1, 7)
}

fn switched(flags: Flags, switches: [Int]) -> Flags {
  Flags { mask: flags.mask.bit_xor(Flags.of(switches).mask) }
}

// Returns an edition that has the flags below `fixed` as `like` does, and is far from the others.
fn new_edition(edit rng: random.Rng, like: Flags, fixed: Int, others: [Flags]) -> Flags {
  loop {
    switches =
      List.filled_by(count, flag => flag).filter(flag => flag >= fixed and rng.below(2) == 0)
    edition = switched(like, switches)
    if others.all(other => other.mask.bit_xor(edition.mask).count_ones() > 8) { return edition }
  }
}

// How the cost of a change was measured where the two components don't meet.
type Plan = all_at_once | each_flag_of_the_change | each_flag_there_is

test "an interaction that builds nearly alike show is reported in as few builds" (seed: u64) {
  var rng = random.new(seed)
  plan = rng.choice(Plan.all) else panic("there are plans")

  // The change switches flag 1 and up to three more, each either on or off.
  change = List.filled_by(2 + rng.below(3), at => at + 1)
  reference = match rng.below(3) {
    0 => Flags {}
    1 => Flags.of(List.filled_by(count - 1, at => at + 1))
    else => new_edition(edit rng, Flags {}, 1, [])
  }

  var sets: List<Flags> = [reference]
  match plan {
    :all_at_once => sets.push(switched(reference, change))
    :each_flag_of_the_change => sets.append(change.map(flag => switched(reference, [flag])))
    :each_flag_there_is => sets.append(List.filled_by(count, flag => switched(reference, [flag])))
  }

  // The same change has another cost in an edition that has flag 0.
  edition = new_edition(edit rng, switched(reference, [0]), change.size + 1, sets)
  sets.extend([edition, switched(edition, change)])
  enough = if plan == :all_at_once { 4 } else { change.size + 3 }

  for _ in 0..rng.below(count + 10) { sets.push(new_edition(edit rng, Flags {}, 0, sets)) }

  costs = List.filled_by(count, _ => rng.below(100))
  var measured = overlapping(costs).measure_all(sets)
  measured.append(copy measured[..rng.below(measured.size)])
  rng.shuffle(edit measured)

  // The flags are renumbered, so that they're in no particular order.
  var numbers = List.filled_by(count, flag => flag)
  rng.shuffle(edit numbers)
  for edit build in measured {
    build.flags = Flags.of(build.flags.list().map(flag => numbers[flag]))
  }

  expect fit(count, measured) fails Conflict(conflict) and conflict.groups[0].size <= enough
}

// The fillers have one flag more than the edition, so they come between it and the bundled one.
test "a similar build is found across 999 others, however often they repeat" {
  var rng = random.new(1), fillers = Set<Flags>()
  var spare = List.filled_by(20, at => at + 12)
  while fillers.size < 999 {
    rng.shuffle(edit spare)
    fillers.add(Flags.of(spare[..11]))
  }

  edition = Flags.of([0, 3, 4, 5, 6, 7, 8, 9, 10, 11])
  var sets = List.filled_by(count, flag => Flags.of([flag])) + fillers.keys() + fillers.keys()
  sets.extend([Flags {}, edition, switched(edition, [1, 2])])
  measured = overlapping(List.filled(count, 10)).measure_all(sets)
  expect fit(count, measured) fails Conflict(conflict) and conflict.groups[0].size == 5
}
