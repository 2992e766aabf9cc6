fn build(flags: [Int], bytes: Size) -> Build { Build { flags: Flags.of(flags), bytes } }

// Flag 1 adds 20 to the first two builds. It adds 25 and 26 where it also switches the interaction.
test "a flag's two costs conflict only where it switches the same interactions" {
  product = Product(3, [:joint(Flags.of([0, 1]))])
  apart: List<Build> = [build([], 100), build([1], 120)]
  together = [build([0], 110), build([0, 1], 135), build([0, 2], 140), build([0, 1, 2], 166)]
  expect flag_with_two_costs(product, apart + together[..2]) is none
  expect flag_with_two_costs(product, apart + together) == copy together[..]
}
