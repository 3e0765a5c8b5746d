test "twelve is three groups of two pairs" {
  [whole] = outermost(scenes.factored(12)) else panic("a product is one group")
  expect whole.parts().map(group => (group.first, group.size)) == [(0, 4), (4, 4), (8, 4)]
  expect whole.parts()[1].parts() == [Group { first: 4, size: 2 }, Group { first: 6, size: 2 }]
}

expect Group { first: 10, size: 5 }.arcs(3)
  == [Group { first: 10, size: 3 }, Group { first: 13, size: 2 }]

test "seven of twelve's seats are a group of four, a pair and half a pair" {
  left = cut_off(outermost(scenes.factored(12)), 7)
  expect left.map(group => (group.first, group.size)) == [(0, 4), (4, 2), (6, 1)]
}
