// In `unlucky` of the futures, nine packs would be of use. In the rest, two would.
fn with_unlucky(unlucky: Int) -> Chances {
  outcomes = List.filled_by(futures_drawn, at => Outcome {
    packs_to_last: [],
    packs_of_use: if at < unlucky { 9 } else { 2 },
  })

  Chances { outcomes }
}

test "a chance that's shown as the limit is within it" {
  expect "{with_unlucky(1262).too_few(2)}" == "5.0" and "{with_unlucky(1263).too_few(2)}" == "5.1"
  expect with_unlucky(1262).fewest_packs_within(5, 0) == 2
  expect with_unlucky(1263).fewest_packs_within(5, 0) == 9
}

test "the safe order is never under the least that's asked for" {
  expect [3, 9, 20].map(least => with_unlucky(10).fewest_packs_within(5, least)) == [3, 9, 20]
}
