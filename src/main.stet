import cli
import io
import ./crew { Haulers }
import ./fleet
import ./kit { Kit }
import ./lesson
import ./nameplate { Name }
import ./preview
import ./reader/reader
import ./roster

// Makes a paper model of a pirogue coming home to Saint-Louis, as SVG sheets to cut, fold and glue.
// Give either NAME SEA FOLDER, or --fleet LIST FOLDER.
data Options {
  name: Name?,  // the boat's name
  sea: Text?,  // the day's sea, such as "long heavy rollers at dawn" or "1.5 m at 7 s, choppy"
  folder: cli.File?,  // where to save the sheets
  variation: u32?,  // invent another hull and painting, for the same name and sea (0 by default)
  crew: Haulers?,  // how many haul each boat, from 3 to 10 (5 by default)

  // make 2 to 12 shores, from a line for each, front shore first: NAME [| SEA [| VARIATION]]
  fleet: (cli.File, cli.File)?,
}

Options is cli.Cli {
  name as "NAME", sea as "SEA", folder as "FOLDER", fleet as "--fleet LIST FOLDER"
}

const long_name_warning: Literal = "the name is so long that its letters will be too small to read"

// Each file's name and contents. `kits` run from the front shore to the farthest.
fn files(kits: [Kit]) -> List<(Text, Text)> {
  sheets = kits.flat_map(kit => kit.sheets().map(sheet => (sheet.file_name(), sheet.to_svg())))
  sheets + [("lesson.svg", lesson.to_svg(kits[0])), ("preview.svg", preview.to_svg(kits))]
}

fn save_and_report(kits: [Kit], folder: Path, summary: [Text]) {
  pictures = files(kits)
  io.make_folders(folder)
  for (name, svg) in pictures { io.save("{folder}/{name}", svg) }

  for line in summary { Console.print(line) }
  for (name, _) in pictures { Console.print("  {name}") }
}

fn Options.haulers(self) -> Haulers { @crew else crew.usual }

// The crew is only mentioned if its size was chosen.
fn Options.crew_summary(self) -> List<Text> {
  if @crew is some(haulers) { ["Crew: {haulers} haulers."] } else { [] }
}

fn make_shore(options: Options) {
  (some(name), some(words), some(folder)) =
    (options.name, options.sea, options.folder) else fail wrong_count("few")
  if not nameplate.is_legible(name) { Log.line("pirogue: {long_name_warning}") }

  kit = Kit(name, reader.read_sea(words), options.variation else 0, options.haulers())
  summary = ["She comes home on {kit.sea.summary()}."] + options.crew_summary()
  save_and_report([kit], folder.path(), summary)
}

fn make_fleet(options: Options, list: Path, folder: Path) {
  if options.name is not none or options.variation is not none {
    fail cli.invalid("pirogue", "--fleet takes every name, sea and variation from its list")
  }

  boats = roster.parse(io.read_text(list))
  for boat in boats {
    if not nameplate.is_legible(boat.name) {
      Log.line("pirogue: line {boat.line_number}: {long_name_warning}")
    }
  }

  kits = fleet.kits(boats, options.haulers())
  save_and_report(kits, folder, fleet.summary(kits) + options.crew_summary())
}

// The operands are optional only so that --fleet can do without them.
fn wrong_count(few_or_many: Literal) -> cli.Error {
  cli.invalid("pirogue", "too {few_or_many} arguments for NAME SEA FOLDER: expected 3")
}

fn make(options: Options) {
  (list, folder) = options.fleet else return make_shore(options)
  make_fleet(options, list.path(), folder.path())
}

fn main() -> u8 {
  // A closed pipe ends the program at any print, so none may come before a file is saved.
  claim before io.save(_, _) { Console.print never called }

  make(cli.read<Options>("pirogue")) catch e {
    return match e {
      cli.Error(usage) if usage.reason is :too_many => cli.report(wrong_count("many"))
      cli.Error(usage) => cli.report(usage)
      roster.Invalid(invalid) => io.report(2, "pirogue: {invalid}")
      io.Error(failure) => io.report(1, "pirogue: {failure}")
    }
  }

  0
}
