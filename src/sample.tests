test "every seed gives four years of data, the same each time" (seed: Int) {
  text = sample_csv(seed)
  expect read_sheet(text, Choice {}).rows.size == 48
  expect sample_csv(seed) == text
}

expect sample_csv(0) != sample_csv(5)
