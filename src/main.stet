// dimmer [-C FOLDER] COMMAND
import cli
import io
import ./features { Features }
import ./problem { Problem }
import ./status
import ./store

// Keeps checkout responsive by switching off optional features that lean on a struggling service.
data Options {
  folder: cli.File?,  // the folder that has the dimmer's files, if it isn't this one
  command: Command,
}

Options is cli.Cli { folder as "-C --folder FOLDER", command as "COMMAND" }

type Command =
  | check                                        // look for mistakes in the table
  | status                                       // show every switch
  | pin(feature: Text, position: Position, Why)  // hold a feature on or off
  | unpin(feature: Text, Why)                    // hand a feature back to the dimmer

type Position = on | off

data Why {
  why: Text?,  // a reason, for the journal
}

Why is cli.Cli { why as "--why TEXT" }

fn Why.reason(self) -> Text {
  if @why is some(why) { "a person's choice ({why})" } else { "a person's choice" }
}

fn read_table(folder: Path) -> Features {
  text = io.read_text("{folder}/features.csv")
  features.parse(text) catch e { fail Problem { message: "features.csv: {e.message}" } }
}

fn check(folder: Path) {
  Console.print("features.csv has {read_table(folder).size.with_noun("feature", "features")}")
}

fn show_status(folder: Path) {
  board = store.read(folder)
  if board.features.is_empty() { fail Problem { message: "there are no switches here yet" } }
  io.write_stdout(status.report(board))
}

// Uses the table that the dimmer last took up, so that a mistake in the file can't hold up a pin.
fn pin(folder: Path, feature: Str, position: Position, why: Why) {
  store.change(folder, (edit board) => {
    if board.features.is_empty() { board.adopt(read_table(folder)) }
    board.pin(feature, position is :on, why.reason())
  })
}

fn main() -> u8 {
  options = cli.read<Options>("dimmer") catch e { return cli.report(e) }
  folder: Path = options.folder?.path() else "."
  match options.command {
    :check => check(folder)
    :status => show_status(folder)
    :pin(feature, position, why) => pin(folder, feature, position, why)
    :unpin(feature, why) => store.change(folder, (edit board) => board.unpin(feature, why.reason()))
  } catch e {
    return io.report(1, "dimmer: {e}")
  }

  0
}
