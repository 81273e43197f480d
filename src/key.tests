import ./examples { rows_of }
import ./picture { leading_colours, number_in, trailing_colours, window_of }

test "the key says whose each colour of pane is, and is inside the picture" {
  window = window_of(rows_of([(1, 2, 3), (3, 2, 1)]))
  var meanings = Map<Text, Text>()
  for swatch in window.by_id("key").children {
    [glass, words] = swatch.children else panic("a swatch has its words")
    meanings[window.stop_colour(glass, 1)] = words.text
    expect number_in(glass.get("y")) + number_in(glass.get("height"))
      < number_in(window.get("height"))
  }

  expect meanings.size == 6
  for dog, name in ["Gas", "Power", "Water"] {
    expect meanings.get(leading_colours[dog]) == "{name} leads"
    expect meanings.get(trailing_colours[dog]) == "{name} is last"
  }
}
