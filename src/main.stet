import cli
import io
import ./kit { Kit }
import ./lesson
import ./nameplate { Name }
import ./preview
import ./sea

// Makes a paper model of a pirogue coming home to Saint-Louis, as SVG sheets to cut, fold and glue.
data Options {
  name: Name,  // the boat's name
  sea: Text,  // the day's sea, such as "long heavy rollers at dawn" or "1.5 m at 7 s, choppy"
  folder: cli.File,  // where to save the sheets
  variation: u32 = 0,  // invent another hull and painting, for the same name and sea
}

Options is cli.Cli { name as "NAME", sea as "SEA", folder as "FOLDER" }

// Each file's name and contents.
fn files(kit: Kit) -> List<(Text, Text)> {
  sheets = kit.sheets().map(sheet => (sheet.file_name(), sheet.to_svg()))
  sheets + [("lesson.svg", lesson.to_svg(kit)), ("preview.svg", preview.to_svg([kit]))]
}

fn save(pictures: [(Text, Text)], folder: Path) {
  io.make_folders(folder)
  for (name, svg) in pictures { io.save("{folder}/{name}", svg) }
}

fn main() -> u8 {
  // A closed pipe ends the program at any print, so none may come before a file is saved.
  claim before io.save(_, _) { Console.print never called }

  options = cli.read<Options>("pirogue") catch e { return cli.report(e) }
  kit = Kit(options.name, sea.from_words(options.sea), options.variation)
  if not nameplate.is_legible(kit.name) {
    Log.line("pirogue: the name is so long that its letters will be too small to read")
  }

  pictures = files(kit)
  save(pictures, options.folder.path()) catch e { return io.report(1, "pirogue: {e}") }
  Console.print("She comes home on {kit.sea.summary()}.")
  for (name, _) in pictures { Console.print("  {name}") }
  0
}
