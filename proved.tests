// The laws are proved, but running them also tries the compiled code at Karatsuba's sizes.
import ./samples

test "the ring laws hold for long numbers" (sizes: [u8; 3], seed: Int) {
  a = samples.of_size(sizes[0] / 2, seed).number()
  b = samples.of_size(sizes[1] / 2, seed ^ 1).number()
  c = samples.of_size(sizes[2] / 2, seed ^ 2).number()
  expect obeys_the_laws_of_addition(a, b, c)
  expect obeys_the_laws_of_multiplication(a, b, c)
}
