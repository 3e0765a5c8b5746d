const two_scenes = Timeline { scene_count: 2, pace: 4s, repeats: false }

test "a track holds its value until a change, and again after it" {
  var width = Track("stroke-width", "7")
  width.change(departure(0), arrival(1), "5")
  element = two_scenes.animation(width)
  expect element.starts_with(`<animate attributeName="stroke-width" dur="6s" fill="freeze"`)
  expect element.contains(`keyTimes="0;0.3333;0.6;1"`) and element.contains(`values="7;7;5;5"`)
  expect Timeline { ..two_scenes, repeats: true }.animation(width).contains("indefinite")
}

test "a track that keeps its value needs no element" {
  var width = Track("stroke-width", "7")
  width.change(departure(0), arrival(1), "7")
  expect two_scenes.animation(width) == ""
}
