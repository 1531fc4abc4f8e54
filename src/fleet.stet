// Makes a shore for each boat of a list, with neighbours painted in different colours.
import ./crew { Haulers }
import ./drawing { Colour }
import ./kit { Kit, Place }
import ./roster { Boat }
import ./swell

fn colour_of(boat: Boat, variation: Int) -> Colour {
  Kit(boat.name, boat.sea, variation).livery.hull_colour()
}

// There are six colours, and at most two are taken, so this soon ends.
fn lowest_variation(boat: Boat, in_front: Colour?, behind: Colour?) -> Int {
  claim result >= 0 and colour_of(boat, result) != in_front and colour_of(boat, result) != behind
  claim every lower in 0..result {
    colour_of(boat, lower) == in_front or colour_of(boat, lower) == behind
  }

  var variation = 0
  while colour_of(boat, variation) == in_front or colour_of(boat, variation) == behind {
    variation += 1
  }

  variation
}

// From the front shore to the farthest.
pub fn kits(boats: [Boat], haulers: Haulers = crew.usual) -> List<Kit> {
  claim result.size == boats.size
  claim every at, boat in boats {
    if boat.variation is some(given) { result[at].variation == given }
  }

  // Neighbours share a hull colour only if the list gives both of their variations.
  claim every at in 1..boats.size {
    if boats[at - 1].variation is none or boats[at].variation is none {
      result[at - 1].livery.hull_colour() != result[at].livery.hull_colour()
    }
  }

  // Each boat rides the slot that she would alone.
  claim every at, boat in boats { result[at].track == swell.slot_for(boat.sea) }

  // Each has the crew that was asked for, and the hull and livery that she'd have with any other.
  claim every at in 0..boats.size { result[at].haulers == haulers }
  claim every at, boat in boats {
    identical(result[at].shape, Kit(boat.name, boat.sea, result[at].variation).shape)
  }

  claim every at, boat in boats {
    identical(result[at].livery, Kit(boat.name, boat.sea, result[at].variation).livery)
  }

  var shores = List<Kit>()
  for at, boat in boats {
    // The boat in front has already given way, if this one's variation is given and hers isn't.
    invariant if 0 < at < boats.size
        and boats[at - 1].variation is none
        and boats[at].variation is some(given) {
      shores[at - 1].livery.hull_colour() != colour_of(boats[at], given)
    }

    in_front = shores.last().map(shore => shore.livery.hull_colour())
    behind: Colour? = if boats.get(at + 1) is some(next) and next.variation is some(given) {
      colour_of(next, given)
    } else {
      none
    }

    variation = if boat.variation is some(given) {
      Int(given)
    } else {
      lowest_variation(boat, in_front, behind)
    }

    place = Place { number: at + 1, shores: boats.size }
    kit = Kit(boat.name, boat.sea, variation, haulers, place)

    // Her crew and her place have no say in her painting.
    prove identical(kit.livery, Kit(boat.name, boat.sea, variation).livery)
    prove kit.livery.hull_colour() == colour_of(boat, variation)
    shores.push(kit)
  }

  shores
}

// A line for each boat, and one for the sky.
pub fn summary(shores: [Kit]) -> List<Text> {
  var lines = List<Text>()
  for at, kit in shores {
    // A name may hold tabs and stray line breaks, which count as spaces.
    name = kit.name.char_list().map(c => "{if c.is_unsafe_to_print() { ' ' } else { c }}").join("")
    lines.push(
      "{at + 1}. {name} (variation {kit.variation}) comes home on {kit.sea.swell_summary()}."
    )
  }

  lines + ["The fleet comes home {shores[shores.size - 1].sea.weather.phrase}."]
}
