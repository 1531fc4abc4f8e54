import ./geometry { rectangle, xy }

test "a picture is sized in millimetres" {
  svg = to_svg("t", xy(297.0, 210.0), [:fill([rectangle(0.0, 0.0, 10.0, 2.5)], 0x00ff80)])
  expect svg.contains("width='297mm' height='210mm'") and svg.contains("viewBox='0 0 297 210'")
  expect svg.contains("size: A4 landscape; margin: 0")
  expect svg.contains("<path fill='#00ff80' d='M0,0 10,0 10,2.5 0,2.5Z'/>")
}

test "words can't become markup" {
  svg = to_svg("</title><a>", xy(1.0, 1.0), [:text("<b>&\u{1}", 1.0, 0, :left_to_right)])
  expect not svg.contains("<a>") and svg.contains("&lt;b&gt;&amp;\u{fffd}")
}

test "each clip has its own name" {
  inner = Mark.clipped([rectangle(0.0, 0.0, 1.0, 1.0)], [])
  svg = to_svg("t", xy(1.0, 1.0), [:clipped([], [inner]), inner])
  for id in 1..=3 {
    expect svg.count("id='clip{id}'") == 1 and svg.count("#clip{id})") == 1
  }
}

test "text that runs from right to left ends at its origin, so that it covers the same ground" {
  svg = to_svg("t", xy(1.0, 1.0), [:text("لا!", 2.0, 0, :right_to_left)])
  expect svg.contains("<g direction='rtl' text-anchor='end'><text ")
}
