import decimal

expect Mix.of([350, 450, 599, 600]).counts == [0, 0, 1, 2, 1, 0, 0, 0]
expect Mix.of([350, 450, 599, 600]).estimate(1000) == [0, 0, 250, 500, 250, 0, 0, 0]
expect Mix.of([350, 450]).estimate(0) == [0; band_count]

test "a fish that's left over goes to the band that is owed most, or to the lightest of those" {
  expect Mix.of([350, 450, 450]).estimate(100) == [0, 0, 33, 67, 0, 0, 0, 0]
  expect Mix.of([650, 450, 350]).estimate(100) == [0, 0, 34, 33, 33, 0, 0, 0]
}

test "the largest sample splits the largest cage" {
  mix = Mix.of(List.filled_by(max_sample_size, at => if at == 0 { 20_000 } else { 1 }))
  expect mix.estimate(10_000_000) == [9_995_000, 0, 0, 0, 0, 0, 0, 5_000]
}

type MarketWeight = Int where 150 <= it <= 1600

test "it agrees with the library's split" (first: Grams, rest: List<MarketWeight>, fish: Fish) {
  var weights: List<Grams> = [first]
  for weight in rest.first_items(max_sample_size - 1) { weights.push(weight) }
  mix = Mix.of(weights)
  expect decimal.split_by_weights(fish, mix.counts) == some(copy mix.estimate(fish)[..])
}
