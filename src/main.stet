// dimmer [-C FOLDER] COMMAND
import cli
import io
import ./features { Features }
import ./problem { Problem }

// Keeps checkout responsive by switching off optional features that lean on a struggling service.
data Options {
  folder: cli.File?,  // the folder that has the dimmer's files, if it isn't this one
  command: Command,
}

Options is cli.Cli { folder as "-C --folder FOLDER", command as "COMMAND" }

type Command =
  | check  // look for mistakes in the table

fn read_table(folder: Path) -> Features {
  text = io.read_text("{folder}/features.csv")
  features.parse(text) catch e { fail Problem { message: "features.csv: {e.message}" } }
}

fn check(folder: Path) {
  Console.print("features.csv has {read_table(folder).size.with_noun("feature", "features")}")
}

fn main() -> u8 {
  options = cli.read<Options>("dimmer") catch e { return cli.report(e) }
  folder: Path = options.folder?.path() else "."
  match options.command {
    :check => check(folder)
  } catch e {
    return io.report(1, "dimmer: {e}")
  }

  0
}
