// People have already built shores, and may reprint a sheet or add a neighbour. So these tests hold
// the program to digests of what it made for them.
import fnv
import server/scenarios { read_file, run_command }
import ./drawing { Mark }
import ./kit { Kit }
import ./main { run_fleet, with_tool }
import ./reader/reader
import ./samples { pieces_of }
import ./sea { Sea }
import ./sheet

// These digests were taken from the last version that had no fleets.
test "a sample run keeps every byte of its printed lines, sheets, lesson and preview"
    with scenarios {
  (arguments, digest) = each(
    ("Ndar calm out", "be314eecf6eb05e7"),
    ("Nguyễn storm out --variation 3", "e1d2ababffdf4612"),
  )
  with_tool(() => {
    said = run_command(arguments).stdout
    saved = said.lines()[1..].filter_map(name => read_file("out/{name.trim()}"))
    expect fnv.hash_64(said + saved.join("")).hex(16) == digest
  })
}

// This digest was taken from the last version in which every crew was five. It leaves out the
// lesson, which lesson.tests compares with a single run's.
test "a sample fleet keeps every byte of its printed lines, sheets and preview" with scenarios {
  with_tool(() => {
    said = run_fleet("Ndar | calm sea\nTeranga | storm\n").stdout
    names = said.lines()[3..].map(line => line.trim()).filter(name => name != "lesson.svg")
    saved = names.filter_map(name => read_file("out/{name}"))
    expect fnv.hash_64(said + saved.join("")).hex(16) == "55a9de1ee3c97fe4"
  })
}

// The digests below were taken from the version that people have already built shores from. It gave
// its text no direction, so that's left out.
fn digest(marks: [Mark]) -> Text {
  svg = drawing.to_svg("", sheet.page, marks)
    .replace("<g direction='rtl' text-anchor='end'>", "")
    .replace("</text>\n</g><", "</text>\n<")
  fnv.hash_64(svg).hex(16)
}

test "a name, its words and a variation keep their hull and its painting" {
  digests = [
    Kit("Ndar", reader.read_sea("calm sea, short and smooth, at noon")),
    Kit("Mame Coumba Bang", reader.read_sea("huge choppy waves"), 1),
    Kit("Ndèye Aïda", reader.read_sea("petites vagues à marée haute"), 2),
    Kit("الحمد لله", reader.read_sea("0.8 m at 14 s, high tide at 1.6 m"), 3),
  ].map(kit => digest(kit.shell().face() + kit.deck().face()))
  expect digests == ["7a11b8a980ab78cc", "177daf27c0d8ba9e", "5cb0b20010fe5de5", "fc408b7c5d0565dc"]
}

test "on any sea, the shore keeps its size and its glued edges" (sea: Sea) {
  pieces = pieces_of(Kit("Ndar", sea))
  seams = pieces.filter(card => card.name != "Hull").flat_map(card => card.seams)
  expect digest([:fill(seams.map(seam => [seam.from, seam.to]), 0)]) == "b2e501b19c876d91"
}
