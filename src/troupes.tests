import ./scenes

test "dots of one color share a troupe only if they leave together" {
  // Twelve has three colors. On the way to ten, one pair of the last color leaves.
  frames = dance.choreograph([scenes.factored(12), scenes.factored(10)])
  last_color = joining(frames, 0).filter(troupe => troupe.seats(0)[0] >= 8)
  expect last_color.map(troupe => (troupe.seats(0).sorted(), troupe.leaves))
    == [([8, 9], 2), ([10, 11], 1)]
}
