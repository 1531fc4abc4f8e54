// Pictures as plain data, and how they're written as SVG.
import markup
import ./geometry { Frame, Line, Point }

pub type Colour = u32  // 0xRRGGBB

pub data Pen { colour: Colour, width: F64, opacity: F64 = 1.0, dashes: List<F64> = [] }

pub type Direction = left_to_right | right_to_left

pub type Mark =
  | fill(outlines: List<Line>, colour: Colour)  // An outline inside another makes a hole.
  | stroke(lines: List<Line>, pen: Pen)
  // In the viewer's font, with capitals 1 high. Either way, it lies between 0 and `width`.
  | text(words: Text, width: F64, colour: Colour, direction: Direction)
  | placed(frame: Frame, marks: List<Mark>)
  | clipped(outlines: List<Line>, marks: List<Mark>)
  | moving(frames: List<Frame>, marks: List<Mark>)  // It slides and turns through these, in a loop.

pub type Drawing = List<Mark>

fn number(value: F64) -> Text { value.to_fixed(2).without_trailing_zeros() }

fn pair(point: Point) -> Text { "{number(point.x)},{number(point.y)}" }

fn path_data(lines: [Line], ending: Str) -> Text {
  var data = ""
  for line in lines {
    for at, point in line { data.add("{if at == 0 { "M" } else { " " }}{pair(point)}") }

    data.add(ending)
  }

  data
}

fn matrix(frame: Frame) -> Text {
  parts = [frame.across, frame.up, frame.origin].map(p => "{p.x.to_fixed(4)} {p.y.to_fixed(4)}")
  "matrix({parts.join(" ")})"
}

fn hex(colour: Colour) -> Text { "#{colour.hex(6)}" }

fn elements(marks: [Mark], edit clip_count: Int) -> List<Html> {
  var written = List<Html>()
  for mark in marks { written.push(element(mark, edit clip_count)) }
  written
}

fn element(mark: Mark, edit clip_count: Int) -> Html {
  match mark {
    :fill(outlines, colour) => "<path fill='{hex(colour)}' d='{path_data(outlines, "Z")}'/>\n"
    :stroke(lines, pen) => {
      dashes = if pen.dashes.is_empty() { "none" } else { pen.dashes.map(number).join(" ") }
      """
        <path stroke='{hex(pen.colour)}' stroke-width='{number(pen.width)}'
          stroke-opacity='{number(pen.opacity)}' stroke-dasharray='{dashes}'
          d='{path_data(lines, "")}'/>\n
        """
    }
    :text(words, width, colour, direction) => {
      text: Html = """
        <text transform='scale(1 -1)' font-family='sans-serif' font-weight='bold' font-size='1.25'
          fill='{hex(colour)}' textLength='{number(width)}'
          lengthAdjust='spacingAndGlyphs'>{words}</text>\n
        """
      match direction {
        :left_to_right => text
        :right_to_left => "<g direction='rtl' text-anchor='end'>{text}</g>"
      }
    }
    :placed(frame, marks) =>
      "<g transform='{matrix(frame)}'>\n{elements(marks, edit clip_count)}</g>\n"
    :moving(frames, marks) => animation(frames, elements(marks, edit clip_count))
    :clipped(outlines, marks) => {
      clip_count += 1
      id = clip_count
      """
        <clipPath id='clip{id}'><path d='{path_data(outlines, "Z")}'/></clipPath>
        <g clip-path='url(#clip{id})'>\n{elements(marks, edit clip_count)}</g>\n
        """
    }
  }
}

const frames_per_second = 40.0

// SVG can't animate a matrix, so each frame is written as a slide and a turn from the first.
fn animation(frames: [Frame], content: [Html]) -> Html {
  first = frames[0]
  slides = frames.map(frame => pair(frame.origin - first.origin))
  turns = frames.map(frame => {
    angle = first.across.cross(frame.across).atan2(first.across.dot(frame.across))
    "{number(angle.to_degrees())},{pair(first.origin)}"
  })

  slide = animate("translate", slides)
  turn = animate("rotate", turns)
  "<g>{slide}<g>{turn}<g transform='{matrix(first)}'>\n{content}</g></g></g>\n"
}

// Html's templates don't take values in an animation's attributes. These hold only numbers.
fn animate(kind: Literal, values: [Text]) -> Html {
  seconds = number(F64(values.size) / frames_per_second)
  markup.any_html("""
    <animateTransform attributeName='transform' type='{kind}' dur='{seconds}s'
      calcMode='discrete' repeatCount='indefinite' values='{values.join(";")}'/>
    """)
}

pub type Scale =
  | true_size   // One unit prints as one millimetre.
  | fit_window  // It's as large as the window allows, in its true proportions.

// A whole file, with the origin at the bottom left.
pub fn to_svg(title: Str, size: Point, marks: [Mark], scale: Scale = :true_size) -> Text {
  width = number(size.x)
  height = number(size.y)
  var clip_count = 0

  // Without this, a browser shrinks the sheet to fit its own margins.
  page_setup: Html = "<style>@page \{ size: A4 landscape; margin: 0 }</style>"
  content: Html = """
    <title>{title}</title>
    {page_setup}
    <g transform='matrix(1 0 0 -1 0 {height})' fill='none' fill-rule='evenodd' clip-rule='evenodd'
      stroke-linecap='round' stroke-linejoin='round'>
    {elements(marks, edit clip_count)}</g>
    """
  document: Html = match scale {
    :true_size => """
      <svg xmlns='http://www.w3.org/2000/svg' width='{width}mm' height='{height}mm'
        viewBox='0 0 {width} {height}'>
      {content}
      </svg>\n
      """
    :fit_window => """
      <svg xmlns='http://www.w3.org/2000/svg' width='100%' viewBox='0 0 {width} {height}'>
      {content}
      </svg>\n
      """
  }

  document.xml()
}
