const two_scenes = Timeline { scene_count: 2, pace: 4s, repeats: false }

test "a track holds its value until a change, and again after it" {
  var radius = Track("r", "7")
  radius.change(departure(0), arrival(1), "5")
  element = two_scenes.animation(radius)
  expect element.starts_with(`<animate attributeName="r" dur="6s" fill="freeze"`)
  expect element.contains(`keyTimes="0;0.3333;0.6;1"`) and element.contains(`values="7;7;5;5"`)
  expect Timeline { ..two_scenes, repeats: true }.animation(radius).contains("indefinite")
}

test "a track that keeps its value needs no element" {
  var radius = Track("r", "7")
  radius.change(departure(0), arrival(1), "7")
  expect two_scenes.animation(radius) == ""
}
