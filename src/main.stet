import cli
import io
import ./kit { Kit }
import ./sea

// Makes a paper model of a pirogue coming home to Saint-Louis, as SVG sheets to cut, fold and glue.
data Options {
  sea: Text,  // the day's sea, such as "long heavy rollers at dawn" or "1.5 m at 7 s, choppy"
  folder: cli.File,  // where to save the sheets
}

Options is cli.Cli { sea as "SEA", folder as "FOLDER" }

// Each file's name and contents.
fn files(kit: Kit) -> List<(Text, Text)> {
  kit.sheets().map(sheet => ("{sheet.title.lower_ascii().replace(" ", "-")}.svg", sheet.to_svg()))
}

fn save(kit: Kit, folder: Path) {
  pictures = files(kit)
  io.make_folders(folder)
  for (name, svg) in pictures {
    io.save("{folder}/{name}", svg)
    Console.print("  {name}")
  }
}

fn main() -> u8 {
  options = cli.read<Options>("pirogue") catch e { return cli.report(e) }
  kit = Kit(sea.from_words(options.sea))
  Console.print(kit.sea.summary())
  save(kit, options.folder.path()) catch e { return io.report(1, "pirogue: {e}") }
  0
}
