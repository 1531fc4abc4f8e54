// Makes a shore for each boat of a list, with neighbours painted in different colours.
import ./drawing { Colour }
import ./kit { Kit }
import ./roster { Boat }

fn colour_of(boat: Boat, variation: Int) -> Colour {
  Kit(boat.name, boat.sea, variation).livery.hull_colour()
}

// There are six colours, and at most two are taken, so this soon ends.
fn lowest_variation(boat: Boat, in_front: Colour?, behind: Colour?) -> Int {
  var variation = 0
  while colour_of(boat, variation) == in_front or colour_of(boat, variation) == behind {
    variation += 1
  }

  variation
}

// From the front shore to the farthest.
pub fn kits(boats: [Boat]) -> List<Kit> {
  var shores = List<Kit>()
  for at, boat in boats {
    in_front = shores.last().map(kit => kit.livery.hull_colour())
    behind: Colour? = if boats.get(at + 1) is some(next) and next.variation is some(given) {
      colour_of(next, given)
    } else {
      none
    }

    variation = if boat.variation is some(given) {
      Int(given)
    } else {
      lowest_variation(boat, in_front, behind)
    }

    shores.push(Kit {
      ..Kit(boat.name, boat.sea, variation),
      place: at + 1,
      is_farthest: at == boats.size - 1,
    })
  }

  shores
}

// A line for each boat, and one for the sky.
pub fn summary(shores: [Kit]) -> List<Text> {
  var lines = List<Text>()
  for at, kit in shores {
    // A name may hold tabs and stray line breaks, which count as spaces.
    name = kit.name.char_list().map(c => "{if c.is_unsafe_to_print() { ' ' } else { c }}").join("")
    lines.push(
      "{at + 1}. {name} (variation {kit.variation}) comes home on {kit.sea.swell_summary()}."
    )
  }

  lines + ["The fleet comes home {shores[shores.size - 1].sea.weather.phrase}."]
}
