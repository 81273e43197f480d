// Reads a finished SVG, as a viewer would. It shares nothing with the code that draws.
import html
import ./braid { Dog, Values }
import ./examples { sheet_of }
import ./scale { Scale, ScaleKind }
import ./sheet { Sheet }
import ./walk { Walk }
import ./window { draw_window }

pub data Element { tag: html.Tag, text: Text = "", children: List<Element> = [] }

pub fn read_svg(svg: Str) -> Element {
  var open = List<Element>()
  for token in html.tokens(svg) {
    if token is :start(tag) { open.push(Element { tag }) }
    if token is :text(text) and edit open.last() is some(element) { element.text.add(text) }
    if token is :end(_) or (token is :start(tag) and tag.is_self_closing) {
      closed = open.pop() else panic("an end tag has no start")
      edit parent = open.last() else return closed
      parent.children.push(closed)
    }
  }

  panic("the picture doesn't end")
}

pub fn svg_of(sheet: Sheet, kind: ScaleKind = :linear, title: Str = "Title") -> Text {
  draw_window(Walk(sheet), title, seed: 0, Scale(sheet, kind))
}

pub fn window_of(rows: [Values], kind: ScaleKind = :linear) -> Element {
  read_svg(svg_of(sheet_of(copy rows), kind))
}

pub fn Element.get(self, attribute: Str) -> Str { @tag.get(attribute) else "" }

// In the order that they're painted.
pub fn Element.all_with(self, attribute: Str, value: Str) -> List<Element> {
  if @get(attribute) == value { return [self] }
  @children.flat_map(child => child.all_with(attribute, value))
}

pub fn Element.by_id(self, id: Str) -> Element {
  [found] = @all_with("id", id) else panic("not exactly one element is called {id}")
  found
}

// The labels on each of a window's scale bars.
pub fn Element.bar_labels(self) -> List<List<Element>> {
  @all_with("class", "scale").map(bar => bar.children.filter(child => child.tag.name == "text"))
}

pub fn number_in(text: Str) -> F64 {
  text.replace("−", "-").replace(",", "").to_float() else panic("not a number: {text}")
}

pub data Point { x: F64, y: F64 }

fn on_curve(controls: [Point], t: F64) -> Point {
  weights = [(1.0 - t).powi(3), 3.0 * t * (1.0 - t).powi(2), 3.0 * t * t * (1.0 - t), t.powi(3)]
  var x = 0.0, y = 0.0
  for at, control in controls {
    (x, y) = (x + weights[at] * control.x, y + weights[at] * control.y)
  }

  Point { x, y }
}

// One M, L or C command of a path.
data Command { is_curve: Bool, points: List<Point> }

fn Element.commands(self) -> List<Command> {
  @get("d")[1..].trim_suffix("Z").replace("L", ";").replace("C", ";C").split(';').map(command => {
    numbers = command.trim_prefix("C").words().map(word => number_in(word))
    points =
      List.filled_by(numbers.size / 2, i => Point { x: numbers[2 * i], y: numbers[2 * i + 1] })
    Command { is_curve: command.starts_with("C"), points }
  })
}

// Where each of a path's commands ends.
pub fn Element.knots(self) -> List<Point> {
  @commands().map(command => command.points[command.points.size - 1])
}

// A path as straight lines, which stray from its curves by under 3 units.
pub fn Element.points(self) -> List<Point> {
  var points = List<Point>()
  for command in @commands() {
    if command.is_curve {
      controls = copy points.last_items(1) + command.points
      for step in 1..=16 { points.push(on_curve(controls, F64(step) / 16.0)) }
    } else {
      points.extend(command.points)
    }
  }

  points
}

// Where a line passes this height.
pub fn xs_at(line: [Point], y: F64) -> List<F64> {
  var xs = List<F64>()
  for at in 1..line.size {
    (from, to) = (line[at - 1], line[at])
    if (from.y > y) != (to.y > y) {
      xs.push(from.x + (to.x - from.x) * (y - from.y) / (to.y - from.y))
    }
  }

  xs
}

// A piece of a leash. `colour` is the middle of its leather.
pub data Strap { dog: Dog, colour: Text, line: List<Point> }

pub fn Element.strap(self) -> Strap? {
  dog = try Dog.from_name(@get("class"))
  Strap { dog, colour: @children[2].get("stroke"), line: @children[0].points() }
}

// Ruby, sapphire and emerald, and then amber, amethyst and citrine.
pub const leading_colours: [Str; 3] = ["#e3163a", "#1b66f0", "#0caa5c"]
pub const trailing_colours: [Str; 3] = ["#f57f14", "#9a36dc", "#f0c81e"]

// The colour of one of the stops in a shape's gradient.
pub fn Element.stop_colour(self, shape: Element, stop: Int) -> Text {
  definitions = @children.first_where(child => child.tag.name == "defs") else panic("no defs")
  gradient = definitions.by_id(shape.get("fill").trim_prefix("url(#").trim_suffix(")"))
  gradient.children[stop].get("stop-color")
}

pub data Glass { colour: Text, outline: List<Point> }

pub fn Element.glass_in(self, id: Str) -> List<Glass> {
  shapes =
    @by_id(id).children.filter(child => child.tag.name == "path" and child.get("fill") != "none")
  shapes.map(pane => {
    points = pane.points()
    Glass { colour: @stop_colour(pane, 1), outline: points + [points[0]] }
  })
}

pub fn colours_at(panes: [Glass], point: Point) -> List<Text> {
  panes
    .filter(pane => xs_at(pane.outline, point.y).count(x => x < point.x) % 2 == 1)
    .map(pane => copy pane.colour)
}
