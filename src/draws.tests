const draws = 100_000

// `weights[n]` is in proportion to the chance of drawing n. By the Dvoretzky-Kiefer-Wolfowitz
// inequality, a true sampler's running total strays by 0.01 less than once in 100 million runs.
fn check_counts(weights: [F64], draw: fn() -> Int) {
  var seen = List.filled(weights.size, 0)
  for _ in 0..draws { seen[draw()] += 1 }

  whole = weights.sum()
  var gap = 0.0
  for count, weight in weights {
    gap += F64(seen[count]) / F64(draws) - weight / whole
    expect gap.abs() < 0.01
  }
}

// Works outward from the likeliest count. `step(n)` is how much likelier n is than n - 1.
fn weights_around(likeliest: Int, most: Int, step: fn(Int) -> F64) -> List<F64> {
  var weights = List.filled(most + 1, 1.0)
  for count in likeliest + 1..=most { weights[count] = weights[count - 1] * step(count) }
  for count in reverse 0..likeliest { weights[count] = weights[count + 1] / step(count + 1) }
  weights
}

test "failures are Poisson, on both sides of where the method changes" {
  mean = each(0.0, 0.02, 1.5, 9.99, 10.0, 37.5, 200_000.0)
  likeliest = mean.to_int_clamped()
  var rng = random.new(1)
  weights = weights_around(likeliest, 2 * likeliest + 40, count => mean / F64(count))
  check_counts(weights, () => poisson(edit rng, mean))
}

test "salvage is binomial" {
  (tries, percent) = (each(1, 40, 100_000), each(1, 25, 99))
  odds = F64(percent) / F64(100 - percent)
  weights = weights_around(tries * percent / 100, tries, count => {
    odds * F64(tries - count + 1) / F64(count)
  })

  var rng = random.new(2)
  binomial = Binomial(tries, percent)
  check_counts(weights, () => binomial.draw(edit rng))
}

test "none or all of the phones yield a part, if that's certain" (seed: u32, tries: u8) {
  var rng = random.new(seed)
  expect Binomial(tries, 0).draw(edit rng) == 0
  expect Binomial(tries, 100).draw(edit rng) == tries
}

// A Poisson count whose mean has a gamma factor is negative binomial.
test "a rate's factor is gamma-distributed, with mean 1" {
  (shape, mean) = (each(1, 4, 10, 5000), 300)
  weights = weights_around(mean, 30 * mean, count => {
    F64(count + shape - 1) / F64(count) * F64(mean) / F64(mean + shape)
  })

  var rng = random.new(3)
  check_counts(weights, () => {
    factor = gamma_factor(edit rng, shape)
    poisson(edit rng, F64(mean) * factor)
  })
}
