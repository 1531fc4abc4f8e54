import cli
import ./sea

// Makes a paper model of a pirogue coming home to Saint-Louis.
data Options {
  sea: Text,  // the day's sea, such as "long heavy rollers at dawn"
}

Options is cli.Cli { sea as "SEA" }

fn main() -> u8 {
  options = cli.read<Options>("pirogue") catch e { return cli.report(e) }
  Console.print(sea.from_words(options.sea).summary())
  0
}
