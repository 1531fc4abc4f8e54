// Reads a saved SVG as a printer would, so that tests can measure the page itself. It shares no
// code with the writer, and stops at anything that it doesn't know, since that might move a cut.
import vectors { Vec3, vec3 }
import ./drawing { Colour, Mark, Pen }
import ./geometry { Frame, Line, Point, xy }
import ./lettering
import ./strength

// One path, in millimetres from the bottom left of the paper. With no pen, it's filled.
pub data Ink { lines: List<Line>, colour: Colour, pen: Pen?, clips: List<List<Line>> }

data Tag { name: Text, attributes: Map<Text, Text> }

fn Tag.new(source: Str) -> Tag {
  parts = source.cut('>').0.split('\'').list()
  name = parts[0].words().first() else panic("a tag has a name")
  var attributes = Map<Text, Text>()
  for at in 1..parts.size by 2 {
    key = parts[at - 1].words().last() else panic("a value has a name")
    attributes[key.trim_suffix("=")] = parts[at]
  }

  expect attributes.all((key, _) => known_attributes(name).words().has(key))
  Tag { name, attributes }
}

table known_attributes(tag: Str) -> Str {
  "svg"      => "xmlns width height viewBox"
  "g"        => "transform clip-path fill fill-rule clip-rule stroke-linecap stroke-linejoin"
  "clipPath" => "id"
  "path"     => "d fill stroke stroke-width stroke-opacity stroke-dasharray"
  else       => ""
}

fn Tag.get(self, key: Str) -> Text { @attributes.get(key) else panic("an attribute is missing") }

fn number(text: Str) -> F64 { text.to_float() else panic("a number is malformed") }

fn colour_of(text: Str) -> Colour {
  expect text.size == 7 and text.starts_with("#")
  u32(text[1..].parse_digits(16) else panic("a colour is malformed"))
}

fn Tag.lines(self) -> List<Line> {
  @get("d").split('M').list()[1..].map(line => line.trim_suffix("Z").words().map(pair => {
    (x, some(y)) = pair.cut(',') else panic("a point has x and y")
    xy(number(x), number(y))
  }))
}

fn Tag.path(self) -> Mark {
  if @attributes.has("fill") { return :fill(@lines(), colour_of(@get("fill"))) }

  :stroke(@lines(), Pen {
    colour: colour_of(@get("stroke")),
    width: number(@get("stroke-width")),
    opacity: number(@get("stroke-opacity")),
    dashes: @get("stroke-dasharray").trim_prefix("none").words().map(number),
  })
}

fn Tag.frame(self) -> Frame {
  numbers = @get("transform").trim_prefix("matrix(").trim_suffix(")").words().map(number)
  [a, b, c, d, e, f] = numbers else panic("a matrix has six numbers")
  Frame { across: xy(a, b), up: xy(c, d), origin: xy(e, f) }
}

// Reads marks as far as the tag that closes their group.
fn group(tags: [Tag], edit at: Int, edit clips: Map<Text, List<Line>>) -> List<Mark> {
  var marks = List<Mark>()
  loop {
    tag = tags[at]
    at += 1
    match tag.name {
      "/g" | "/svg" => return marks
      "title" | "/title" | "style" | "/style" => {}
      "path" => marks.push(tag.path())
      "clipPath" => {
        expect not clips.has("url(#{tag.get("id")})") and tags[at + 1].name == "/clipPath"
        clips["url(#{tag.get("id")})"] = tags[at].lines()
        at += 2
      }
      "g" => {
        var inner = group(tags, edit at, edit clips)
        if tag.attributes.get("clip-path") is some(id) {
          inner = [:clipped(clips.get(id) else panic("a clip is missing"), inner)]
        }

        if tag.attributes.has("transform") { inner = [:placed(tag.frame(), inner)] }
        marks += inner
      }
      else => panic("an element is unknown")
    }
  }
}

// Everything that's printed on an A4 sheet, from first to last.
pub fn read_page(svg: Str) -> List<Ink> {
  tags = svg.split('<').list()[1..].map(source => Tag(source))
  expect tags[0].get("width") == "297mm" and tags[0].get("height") == "210mm"
  expect tags[0].get("viewBox") == "0 0 297 210"

  // Without these, a stroke would be filled with black, and a hole might be painted over.
  defaults = tags.first_where(tag => tag.name == "g") else panic("a page has a group")
  expect defaults.get("fill") == "none"
  expect defaults.get("fill-rule") == "evenodd" and defaults.get("clip-rule") == "evenodd"

  var at = 1, clips = Map<Text, List<Line>>()
  marks = group(tags, edit at, edit clips)
  expect at == tags.size

  // An SVG's y runs down the page.
  inks(marks, Frame { origin: xy(0.0, 210.0), up: xy(0.0, -1.0) })
}

// Where a drawing's paths land. Words in the viewer's font and moving parts are left out.
pub fn inks(marks: [Mark], frame: Frame = Frame {}, clips: [List<Line>] = []) -> List<Ink> {
  var found = List<Ink>()
  for mark in marks {
    match mark {
      :fill(lines, colour) =>
        found.push(Ink { lines: placed(lines, frame), colour, pen: none, clips })
      :stroke(lines, pen) =>
        found.push(Ink { lines: placed(lines, frame), colour: pen.colour, pen, clips })
      :clipped(lines, inner) => found += inks(inner, frame, clips + [placed(lines, frame)])
      :placed(within, inner) => {
        origin = frame.place(within.origin)
        across = frame.across * within.across.x + frame.up * within.across.y
        up = frame.across * within.up.x + frame.up * within.up.y
        found += inks(inner, Frame { origin, across, up }, clips)
      }
      :text(_, _, _, _) | :moving(_, _) => {}
    }
  }

  found
}

fn placed(lines: [Line], frame: Frame) -> List<Line> { lines.map(line => frame.place_all(line)) }

// The lesson says to cut on the black lines. The only other black line is the ruler, which is open.
pub fn Ink.is_cut(self) -> Bool {
  @colour == 0 and @pen is not none and @lines.all(line => line.first() == line.last())
}

// The bottom left and top right corners of the box around a line.
pub fn box_around(line: [Point]) -> (Point, Point) {
  var low = line[0], high = line[0]
  for point in line { (low, high) = (low.min(point), high.max(point)) }
  (low, high)
}

// Each piece's box is inside the margins of A4 and US Letter, and 4 mm clear of those before it.
pub fn expect_clear(boxes: [(Point, Point)]) {
  for at, (low, high) in boxes {
    expect 16.0 <= low.x and high.x <= 281.0 and 8.0 <= low.y and high.y <= 192.0
    for (other_low, other_high) in boxes[..at] {
      expect low.x >= other_high.x + 4.0 or high.y <= other_low.y - 4.0
    }
  }
}

// Whether the lines are the same, point for point, once `expected` is moved by `offset`.
pub fn coincide(lines: [Line], expected: [Line], offset: Point, tolerance: F64) -> Bool {
  lines.size == expected.size and every at, line in lines {
    line.size == expected[at].size and every step, point in line {
      geometry.distance(point, expected[at][step] + offset) <= tolerance
    }
  }
}

// Whether this ink spells the text, upright and at any size.
pub fn Ink.spells(self, text: Str) -> Bool {
  if @pen is none { return false }
  letters = lettering.label(text)
  if @lines.map(line => line.size) != letters.strokes.map(line => line.size) { return false }

  (low, high) = box_around(@lines.flat_map(line => line))
  (unit_low, unit_high) = box_around(letters.strokes.flat_map(line => line))
  strokes = letters.at(0.0, 0.0, (high - low).length() / (unit_high - unit_low).length())
  coincide(@lines, strokes, @lines[0][0] - strokes[0][0], 0.03)
}

pub fn Ink.middle(self) -> Point {
  (low, high) = box_around(@lines.flat_map(line => line))
  low.mix(high, 0.5)
}

fn is_inside(outlines: [Line], point: Point) -> Bool {
  outlines.count(outline => strength.encloses(outline, point)) % 2 == 1
}

pub fn distance_to(from: Point, to: Point, point: Point) -> F64 {
  share = (point - from).dot(to - from) / max((to - from).length_squared(), 1e-12)
  geometry.distance(from.mix(to, share.clamp(0.0, 1.0)), point)
}

// Most points are outside the box around a fill, which is quicker to tell.
fn Ink.fills(self, points: [Point]) -> List<Bool> {
  (low, high) = box_around(@lines.flat_map(line => line))
  points.map(point => {
    low.x <= point.x <= high.x and low.y <= point.y <= high.y and is_inside(@lines, point)
  })
}

// Which of the points this ink lands on. A broken line is taken as a solid one.
fn Ink.covers(self, points: [Point]) -> List<Bool> {
  some(pen) = @pen else return @fills(points)

  (low, high) = box_around(points)
  var nearby = List<(Point, Point)>()
  for line in @lines {
    for at in 1..line.size {
      (from, to) = (line[at - 1], line[at])
      gap = (low - from.max(to)).max(from.min(to) - high)
      if max(gap.x, gap.y) < pen.width { nearby.push((from, to)) }
    }
  }

  points.map(point => nearby.any(((from, to)) => distance_to(from, to, point) < pen.width / 2.0))
}

pub const bare_paper = vec3(255.0, 255.0, 255.0)

// The red, green and blue that these inks leave at each point of the paper.
pub fn colours_at(printed: [Ink], points: [Point]) -> List<Vec3<F64>> {
  var colours = List.filled(points.size, bare_paper)
  for ink in printed {
    colour = vec3(F64(ink.colour >> 16), F64((ink.colour >> 8) & 255), F64(ink.colour & 255))
    for at, is_covered in ink.covers(points) {
      if is_covered and ink.clips.all(clip => is_inside(clip, points[at])) {
        colours[at] = colours[at].mix(colour, ink.pen?.opacity else 1.0)
      }
    }
  }

  colours
}

test "ink is layered in order, within its clip" {
  square = geometry.rectangle(0.0, 0.0, 4.0, 4.0)
  line = Mark.stroke([[xy(0.0, 1.0), xy(9.0, 1.0)]], Pen { colour: 200, width: 1.0, opacity: 0.5 })
  printed = inks([:fill([square], 0), :clipped([square], [line])])
  expect colours_at(printed, [xy(2.0, 1.4), xy(2.0, 1.6), xy(5.0, 1.0)])
    == [vec3(0.0, 0.0, 100.0), vec3(0.0, 0.0, 0.0), vec3(255.0, 255.0, 255.0)]
}

test "a page is read through every transform, with y running up the paper" {
  page = read_page("""
    <svg width='297mm' height='210mm' viewBox='0 0 297 210'>
    <g transform='matrix(2 0 0 2 10 20)' fill='none' fill-rule='evenodd' clip-rule='evenodd'>
    <g transform='matrix(0 1 -1 0 5 0)'><path fill='#0000ff' d='M0,0 3,0 3,1Z'/></g></g></svg>
    """)
  expect page.size == 1 and page[0].colour == 0xff
  expect page[0].lines == [[xy(20.0, 190.0), xy(20.0, 184.0), xy(18.0, 184.0)]]
}
