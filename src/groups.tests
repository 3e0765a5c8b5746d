test "twelve is three groups of two pairs" {
  [whole] = outermost(scenes.factored(12)) else panic("a product is one group")
  expect whole.parts().map(group => (group.first, group.size)) == [(0, 4), (4, 4), (8, 4)]
  expect whole.parts()[1].parts() == [Group { first: 4, size: 2 }, Group { first: 6, size: 2 }]
}

expect Group { first: 10, size: 5 }.arcs(3)
  == [Group { first: 10, size: 3 }, Group { first: 13, size: 2 }]

test "seven of twelve's seats are a group of four, a pair and half a pair" {
  left = cut_off(outermost(scenes.factored(12)), 7)
  expect left.map(group => (group.first, group.size)) == [(0, 4), (4, 2), (6, 1)]
}

fn groups_of_seats(scene: Scene, depth: Int) -> List<Int> {
  List.filled_by(scene.number, seat => level(scene, depth).group_holding(seat))
}

test "a level says which group each seat is in, even where an interlude's rings differ" {
  twelve = scenes.factored(12)
  expect groups_of_seats(twelve, -1) == List.filled(12, 0)
  expect groups_of_seats(twelve, 0) == [0, 0, 0, 0, 1, 1, 1, 1, 2, 2, 2, 2]
  expect groups_of_seats(twelve, 1) == [0, 0, 1, 1, 2, 2, 3, 3, 4, 4, 5, 5]
  expect groups_of_seats(scenes.interlude(8) else panic("even"), 0) == [0, 0, 0, 1, 1, 1, 1, 1]
  expect groups_of_seats(scenes.factored(1), 0) == [0]
}
