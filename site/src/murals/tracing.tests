// Turns an SVG path into short straight edges, so that tests can measure a mural.
import ./mural { Patch }

pub data Point { x: F64, y: F64 }
pub data Edge { from: Point, to: Point }

// Each line, curve or arc is cut into this many edges.
const pieces = 32

pub fn outline_of(patch: Patch) -> List<Edge> {
  edges_of(patch.motif.outline())
    .map(edge => Edge { from: placed(edge.from, patch), to: placed(edge.to, patch) })
}

fn placed(point: Point, patch: Patch) -> Point {
  Point { x: patch.x + point.x * patch.size / 100.0, y: patch.y + point.y * patch.size / 100.0 }
}

pub fn edges_of(path: Str) -> List<Edge> {
  var words = Deque<Text>()
  for word in words_of(path) { words.push_back(word) }

  origin = Point { x: 0.0, y: 0.0 }
  var pen = Pen { words, at: origin, start: origin, handle: origin }, command = ""
  while pen.words.first() is some(word) {
    if word.to_float() is none { command = pen.word() }
    pen.draw(command)
    command = command.replace("M", "L").replace("m", "l")
  }

  pen.edges
}

fn words_of(path: Str) -> List<Text> {
  var spaced = ""
  for letter in path.chars {
    spaced += match letter {
      'a'..='z' | 'A'..='Z' => " {letter} "
      '-' => " -"
      '\n' | ',' => " "
      else => "{letter}"
    }
  }

  spaced.split(' ').list().filter(word => not word.is_empty()).map(word => "{word}")
}

// `handle` is the latest curve's last control point, which S and T mirror.
type Pen { words: Deque<Text>, at: Point, start: Point, handle: Point, edges: List<Edge> = [] }

fn Pen.word(edit self) -> Text { @words.pop_front() else panic("the path is cut short") }

fn Pen.number(edit self) -> F64 { @word().to_float() else panic("a number is missing") }

fn Pen.point(edit self, base: Point) -> Point {
  Point { x: base.x + @number(), y: base.y + @number() }
}

fn Pen.draw(edit self, command: Str) {
  from = @at
  base = if command == command.upper_ascii() { Point { x: 0.0, y: 0.0 } } else { from }
  mirrored = @handle.toward(from, 2.0)
  controls: List<Point> = match command.upper_ascii() {
    "L" => [from, @point(base)]
    "H" => [from, Point { ..from, x: base.x + @number() }]
    "V" => [from, Point { ..from, y: base.y + @number() }]
    "Z" => [from, @start]
    "Q" => [from, @point(base), @point(base)]
    "T" => [from, mirrored, @point(base)]
    "C" => [from, @point(base), @point(base), @point(base)]
    "S" => [from, mirrored, @point(base), @point(base)]
    "M" => return @move(base)
    "A" => return @arc(base)
    else => panic("there's no such command")
  }

  for piece in 1..=pieces { @line_to(on_curve(controls, F64(piece) / F64(pieces))) }
  @handle = if controls.size > 2 { controls[controls.size - 2] } else { @at }
}

fn Pen.move(edit self, base: Point) {
  to = @point(base)
  (@at, @start, @handle) = (to, to, to)
}

fn Pen.arc(edit self, base: Point) {
  (wide, high, _) = (@number(), @number(), @number())
  if wide != high { panic("only a circle's arcs can be traced") }
  (is_large, is_clockwise) = (@number() == 1.0, @number() == 1.0)
  (from, to) = (@at, @point(base))

  chord = from.distance(to)
  radius = max(wide, chord / 2.0)
  side = if is_large == is_clockwise { -1.0 } else { 1.0 }
  rise = side * (radius * radius - chord * chord / 4.0).sqrt() / chord
  middle = from.toward(to, 0.5)
  center = Point { x: middle.x - rise * (to.y - from.y), y: middle.y + rise * (to.x - from.x) }

  short_way = 2.0 * (chord / 2.0 / radius).asin().to_degrees()
  degrees = if is_large { 360.0 - short_way } else { short_way }
  sweep = if is_clockwise { degrees.to_radians() } else { -degrees.to_radians() }
  for piece in 1..pieces {
    angle = (from.y - center.y).atan2(from.x - center.x) + sweep * F64(piece) / F64(pieces)
    @line_to(Point { x: center.x + radius * angle.cos(), y: center.y + radius * angle.sin() })
  }

  @line_to(to)
  @handle = to
}

fn Pen.line_to(edit self, to: Point) {
  @edges.push(Edge { from: @at, to })
  @at = to
}

fn on_curve(controls: [Point], share: F64) -> Point {
  if controls.size == 1 { return controls[0] }
  on_curve(controls[..controls.size - 1], share).toward(on_curve(controls[1..], share), share)
}

fn Point.toward(self, other: Point, share: F64) -> Point {
  Point { x: @x + (other.x - @x) * share, y: @y + (other.y - @y) * share }
}

fn Point.distance(self, other: Point) -> F64 { (@x - other.x).hypot(@y - other.y) }

pub fn Edge.distance(self, point: Point) -> F64 {
  if @from == @to { return point.distance(@from) }  // A speck is a line with no length.
  (run, fall) = (@to.x - @from.x, @to.y - @from.y)
  share = ((point.x - @from.x) * run + (point.y - @from.y) * fall) / (run * run + fall * fall)
  point.distance(@from.toward(@to, share.clamp(0.0, 1.0)))
}

// Whether the edges wind round the point, which is when a browser fills it.
pub fn encloses(edges: [Edge], point: Point) -> Bool {
  var turns = 0
  for Edge { from, to } in edges {
    if (from.y <= point.y) == (to.y <= point.y) { continue }
    crossing = from.toward(to, (point.y - from.y) / (to.y - from.y))
    if crossing.x > point.x {
      turns += if to.y > from.y { 1 } else { -1 }
    }
  }

  turns != 0
}
