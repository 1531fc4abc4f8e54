// Everything that's printed for one shore.
import fnv
import random
import unicode
import ./beach { Rail }
import ./crew
import ./hull { Hull }
import ./ornament { Livery }
import ./piece { Piece }
import ./sea { Sea }
import ./sheet { Sheet }
import ./slot { Slot }
import ./swell
import ./tray

pub data Kit { name: Text, sea: Sea, track: Slot, shape: Hull, livery: Livery }

// Each `variation` is another boat with the same name, on the same sea.
pub fn Kit.new(name: Str, sea: Sea, variation: Int = 0) -> Kit {
  var rng = random.stream(fnv.hash_64(unicode.name_key(name), sea.seed), variation)
  shape = Hull.invent(edit rng)
  Kit { name, sea, track: swell.slot_for(sea), shape, livery: Livery.invent(edit rng) }
}

pub fn Kit.shell(self) -> Piece {
  Piece { ..@shape.shell(), paint: @livery.hull_paint(@shape, @name) }
}

pub fn Kit.deck(self) -> Piece { Piece { ..hull.deck(), paint: @livery.deck_paint() } }

pub fn Kit.wave(self, row: tray.Row) -> Piece { tray.wave(row, @sea, @track) }

pub fn Kit.sheets(self) -> List<Sheet> {
  [
    Sheet {
      title: "1 Boat",
      rows: [
        [@shell(), crew.figures(@sea)],
        [@deck(), hull.keel(), hull.keeper()],
        [crew.strip(@sea)],
        [crew.towline(@sea)],
      ],
    },
    Sheet { title: "2 Waves", rows: [[@wave(:slotted)], [@wave(:screen)], [@wave(:near)]] },
    Sheet {
      title: "3 Floor",
      rows: [[@wave(:far)], [tray.sea_end(@sea), beach.bank(@sea), beach.land_end(@sea)]],
    },
    Sheet {
      title: "4 Beach",
      rows: [[beach.sand(@sea)], [Rail.far.piece(@sea)], [Rail.near.piece(@sea)]],
    },
  ]
}
