import vectors { Vec3 }
import ./geometry { xy }
import ./printout
import ./sea { Sea }

fn variations_for(list: Str) -> List<Int> { kits(roster.parse(list)).map(kit => kit.variation) }

test "a boat gives way to the one in front, and to one behind whose variation is given" {
  expect variations_for("Ndar | calm sea\nTeranga") == [0, 2]
  expect variations_for("Teranga | calm sea\nNdar | | 0") == [2, 0]
}

test "given variations are kept, even if their colours are the same" {
  expect variations_for("Ndar | calm sea | 4294967295\nNdar | | 4294967295")
    == [4294967295, 4294967295]
}

// The paint in the middle of the bottom, as a single run prints it.
fn bottom_paint(boat: Boat, variation: Int) -> Vec3<F64> {
  printed = printout.inks(Kit(boat.name, boat.sea, variation).shell().face())
  printout.colours_at(printed, [xy(0.0, 0.0)])[0]
}

type Entries = List<(Sea, u32?)> where 2 <= it.size <= 12

test "each shore is a single run's, with the lowest variation whose paint is free" (
  entries: Entries,
) {
  boats = entries.map(((sea, variation)) => Boat { line_number: 1, name: "Ndar", sea, variation })
  shores = kits(boats)
  expect shores.size == boats.size
  for at, boat in boats {
    chosen = shores[at].variation
    place = Place { number: at + 1, shores: boats.size }
    expect shores[at] == Kit { ..Kit("Ndar", boat.sea, chosen), place }
    expect shores[at].is_farthest() == (at == boats.size - 1)
    if boat.variation is some(given) {
      expect chosen == given
      continue
    }

    var taken = List<Vec3<F64>>()
    if at > 0 {
      taken.push(bottom_paint(boats[at - 1], shores[at - 1].variation))
    }

    if at + 1 < boats.size and boats[at + 1].variation is some(given) {
      taken.push(bottom_paint(boats[at + 1], given))
    }

    for variation in 0..=chosen {
      expect taken.has(bottom_paint(boat, variation)) == (variation < chosen)
    }
  }
}
