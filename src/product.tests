test "a build's weights are the base, its flags and then each different interaction" {
  pair = Flags.of([0, 1])
  product = Product(3, [:shared(pair), :joint(pair), :shared(pair)])
  expect product.term_count() == 5
  expect product.weights_of(Flags.of([2])) == [1, 0, 0, 1, 0, 0]
  expect product.weights_of(Flags.of([1])) == [1, 0, 1, 0, 1, 0]
  expect product.weights_of(pair) == [1, 1, 1, 0, 1, 1]
}
