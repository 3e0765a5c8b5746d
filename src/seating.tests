expect are_alike_together([(0, 1), (0, 1), (0, 2), (1, 1)])
expect not are_alike_together([(0, 1), (0, 2), (0, 1)])

expect has_each_once([2, 0, 1])
expect not has_each_once([0, 0, 1]) and not has_each_once([1, 2, 3])

test "the check finds a ring that gives one new group two separate pieces" {
  grid = pictures.Grid.reaching(6)
  (five, six) = (pictures.draw(scenes.factored(5), grid), pictures.draw(scenes.factored(6), grid))
  expect not scatters_a_ring(five, six, [0, 1, 2, 3, 4, 5])
  expect scatters_a_ring(five, six, [0, 2, 1, 3, 4, 5])
}
