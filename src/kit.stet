// Everything that's printed for one shore.
import ./piece { Piece }
import ./sea { Sea }
import ./sheet { Sheet }
import ./slot { Slot }
import ./swell
import ./tray

pub data Kit { sea: Sea, track: Slot }

pub fn Kit.new(sea: Sea) -> Kit { Kit { sea, track: swell.slot_for(sea) } }

pub fn Kit.wave(self, row: tray.Row) -> Piece { tray.wave(row, @sea, @track) }

pub fn Kit.sheets(self) -> List<Sheet> {
  [
    Sheet { title: "2 Waves", rows: [[@wave(:slotted)], [@wave(:screen)], [@wave(:near)]] },
    Sheet { title: "3 Floor", rows: [[@wave(:far)], [tray.sea_end(@sea)]] },
  ]
}
