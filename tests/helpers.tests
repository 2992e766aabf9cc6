import flagsize { Build, ByteCount, ComponentCount, Conflict, Flags, Interaction, Model, fit }
import random
import ./samples { Sample, dense_sets }

pub fn build(flags: [Int], bytes: ByteCount) -> Build { Build { flags: Flags.of(flags), bytes } }

// The flags from `first` to `last`, with both of those.
pub fn span(first: Int, last: Int) -> List<Int> {
  List.filled_by(last - first + 1, at => first + at)
}

pub fn answer(model: Model, flags: [Int]) -> Text { "{model.size_of(Flags.of(flags))}" }

pub fn conflict_text(count: ComponentCount, measured: [Build]) -> Text {
  _ = fit(count, measured) catch Conflict(conflict) { return "{conflict}" }
  "no conflict"
}

pub fn shared_by(flags: [Int]) -> Interaction { :shared(Flags.of(flags)) }

pub fn joint(flags: [Int]) -> Interaction { :joint(Flags.of(flags)) }

// The base and each of three flags alone.
pub fn singles() -> List<Build> {
  [build([], 1000), build([0], 1200), build([1], 1300), build([2], 1030)]
}

// Returns dense builds whose sizes follow hidden costs of up to 2^55, so that their elimination
// outgrows every fixed-width integer.
pub fn dense_builds(count: Size) -> List<Build> {
  var rng = random.new(128)
  costs = List.filled_by(128, _ => rng.below(1 << 55) - (1 << 50))
  Sample { base: 1 << 60, costs }.measure_all(dense_sets(edit rng, count))
}
