// Draws from the distributions that a future is made of. None of them is an approximation.
import random { Rng }

// A gamma-distributed factor with mean 1, by Marsaglia and Tsang's method (2000).
pub fn gamma_factor(edit rng: Rng, shape: Int) -> F64 {
  require shape >= 1

  base = F64(shape) - 1.0 / 3.0
  spread = 1.0 / (9.0 * base).sqrt()
  loop {
    normal = rng.normal()
    cube = (1.0 + spread * normal).powi(3)
    if cube > 0.0 and rng.float().ln() < 0.5 * normal * normal + base * (1.0 - cube + cube.ln()) {
      return base * cube / F64(shape)
    }
  }
}

pub fn poisson(edit rng: Rng, mean: F64) -> Size {
  if mean < 10.0 { small_poisson(edit rng, mean) } else { large_poisson(edit rng, mean) }
}

// Goes through the counts until their chances add up to a uniform draw.
fn small_poisson(edit rng: Rng, mean: F64) -> Size {
  var left = rng.float(), count = 0, chance = (-mean).exp()

  // Rounding can leave the chances' total just short of the draw, so they may dwindle to nothing.
  while left >= chance and chance > 0.0 {
    left -= chance
    count += 1
    chance *= mean / F64(count)
  }

  count
}

// Hörmann's transformed rejection, PTRS (1993), which takes as long for any mean of 10 or more. The
// constants and the short names are the paper's.
fn large_poisson(edit rng: Rng, mean: F64) -> Size {
  b = 0.931 + 2.53 * mean.sqrt()
  a = -0.059 + 0.02483 * b
  loop {
    (u, v) = (rng.float() - 0.5, rng.float())
    us = 0.5 - u.abs()
    k = ((2.0 * a / us + b) * u + mean + 0.43).floor()
    if k < 0.0 or (us < 0.013 and v > us) { continue }

    is_surely_under = us >= 0.07 and v <= 0.9277 - 3.6224 / (b - 2.0)
    if is_surely_under
        or (v * (1.1239 + 1.1328 / (b - 3.4)) / (a / (us * us) + b)).ln()
          <= k * mean.ln() - mean - ln_factorial(k) {
      return k.to_int() else panic("a count that's accepted is near the mean")
    }
  }
}

fn ln_factorial(count: F64) -> F64 { (count + 1.0).ln_gamma() }

// How many of some tries succeed. `at_most[n]` is the chance that no more than n do, and the table
// stops before the most that can.
pub type Binomial { at_most: List<F64> }

pub fn Binomial.new(tries: Size, percent: Int) -> Binomial {
  require 0 <= percent <= 100

  var at_most = List<F64>(), total = 0.0
  if percent == 0 { return Binomial { at_most } }

  chance = F64(percent) / 100.0
  for count in 0..tries {
    (hits, misses) = (F64(count), F64(tries - count))
    ways = ln_factorial(F64(tries)) - ln_factorial(hits) - ln_factorial(misses)
    total += (ways + hits * chance.ln() + misses * (1.0 - chance).ln()).exp()
    at_most.push(total)
  }

  Binomial { at_most }
}

pub fn Binomial.draw(self, edit rng: Rng) -> Size {
  uniform = rng.float()
  @at_most.partition_point(chance => chance <= uniform)
}
