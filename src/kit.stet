// Everything that's printed for one shore.
import fnv
import random
import unicode
import ./beach { Rail }
import ./crew { Haulers }
import ./drawing { Mark }
import ./geometry
import ./hull { Hull }
import ./ornament { Livery }
import ./piece { Piece }
import ./sea { Sea }
import ./sheet { Label, Sheet }
import ./sky
import ./slot { Slot }
import ./swell
import ./tray

// Where a shore stands in a fleet of so many `shores`. The front one is number 1.
pub data Place { number: Int, shores: Int } where 1 <= number <= shores

pub data Kit {
  name: Text,
  sea: Sea,
  variation: Int,
  track: Slot,
  shape: Hull,
  livery: Livery,
  haulers: Haulers,
  place: Place?,  // A shore that's made by itself has none.
}

// Each `variation` is another boat with the same name, on the same sea.
pub fn Kit.new(
  name: Str,
  sea: Sea,
  variation: Int = 0,
  haulers: Haulers = crew.usual,
  place: Place? = none,
) -> Kit {
  var rng = random.stream(fnv.hash_64(unicode.name_key(name), sea.seed), variation)
  shape = Hull.invent(edit rng)
  livery = Livery.invent(edit rng)
  Kit { name, sea, variation, track: swell.slot_for(sea), shape, livery, haulers, place }
}

// A shore with another behind it has a low far wave, and no sky.
pub fn Kit.is_farthest(self) -> Bool {
  place = @place else return true
  place.number == place.shores
}

pub fn Kit.shell(self) -> Piece {
  Piece { ..@shape.shell(), paint: @livery.hull_paint(@shape, @name) }
}

// The painted side that faces the viewer, with its origin midway between the tabs.
pub fn Kit.near_side(self) -> Mark {
  side = Mark.clipped([geometry.rectangle(-99.0, hull.half_beam, 99.0, 99.0)], @shell().face())
  :placed(geometry.shifted(0.0, hull.keel_depth - hull.half_beam), [side])
}

pub fn Kit.deck(self) -> Piece { Piece { ..hull.deck(), paint: @livery.deck_paint() } }

pub fn Kit.wave(self, row: tray.Row) -> Piece { tray.wave(row, @sea, @track, @is_farthest()) }

// A tie is glued across the ends of two neighbouring shores, half on each.
fn tie() -> Piece {
  Piece { name: "Fleet tie", outline: geometry.rectangle(0.0, 0.0, 40.0, 12.0) }
}

pub fn Kit.sheets(self) -> List<Sheet> {
  // No more than eight fit beside the longest hull, so a larger crew changes places with the deck.
  figures = crew.figures(@sea, @haulers)
  (by_hull, by_keel) = if @haulers <= 8 { (figures, @deck()) } else { (@deck(), figures) }
  boat: List<List<Piece>> = [
    [@shell(), by_hull],
    [by_keel, hull.keel(), hull.keeper()],
    [crew.strip(@sea, @haulers)],
    [crew.towline(@sea, @haulers), tie(), tie()],
  ]

  ends: List<Piece> = [tray.sea_end(@sea), beach.bank(@sea), beach.land_end(@sea)]
  rails: List<List<Piece>> = [[Rail.far.piece(@sea)], [Rail.near.piece(@sea)]]
  label = @place.map(place => Label { place: place.number, name: @name })
  sheets: List<Sheet> = [
    Sheet { title: "1 Boat", label, rows: boat },
    Sheet { title: "2 Waves", label, rows: [[@wave(:slotted)], [@wave(:screen)], [@wave(:near)]] },
    Sheet { title: "3 Floor", label, rows: [[@wave(:far)], ends] },
    Sheet { title: "4 Beach", label, rows: rails + [[beach.sand(@sea)]] },
  ]
  if not @is_farthest() { return sheets }

  (sea_sky, town_sky) = sky.halves(@sea)
  sheets + [Sheet { title: "5 Sky", rows: [[sea_sky], [town_sky]] }]
}
