test "an unproven verdict says what's settled, and how much better a plan could be" {
  expect verdict_text(:unproven(:placed, 2), is_repair: false).lines() == [
    "This plan is NOT proven best. Another might place up to 2 more flights.",
    "A higher --effort searches for longer.",
  ]
  expect verdict_text(:unproven(:retained, 1), is_repair: true)
    .contains("None places more flights, but another might take a stand from up to 1 fewer.")
  expect verdict_text(:unproven(:unmoved, 3), is_repair: true)
    .contains("None places more flights, but another might move up to 3 fewer.")
  expect verdict_text(:unproven(:preferred, 1), is_repair: false)
    .contains("None places more flights, but another might have up to 1 more preference point.")
  expect verdict_text(:unproven(:preferred, 4), is_repair: true)
    .contains("None places more flights or changes fewer, but another might have up to 4 more")
}
