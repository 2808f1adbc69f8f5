// dimmer [-C FOLDER] COMMAND
import cli
import client
import error
import io
import settings
import sockets
import tasks
import ./board { Board }
import ./config { Config }
import ./daemon
import ./features { Features }
import ./histogram
import ./length { Length }
import ./policy
import ./probe { Answer, Lists }
import ./problem { Problem }
import ./status
import ./store

// No command goes round the rules that `policy.step` claims, loses the journal's entries, or
// writes the switches for itself.
claim never uses Board.start_trial except [policy.step]
claim never uses Board.pass_trial except [policy.step]
claim never uses Board.fail_trial except [policy.step]
claim never uses Board.dim except [policy.step, Board.pin, Board.end_pins]
claim never uses Board.end_pins except [daemon.run]
claim never uses Board.take_entries except [store.change, store.Keeper.change]

claim never uses files except [
  files.read,
  io.make_folders,
  io.lock,
  store.change,
  store.Keeper.change,
]

// Keeps checkout responsive by switching off optional features that lean on a struggling service.
data Options {
  folder: cli.File?,  // the folder that has the dimmer's files, if it isn't this one
  command: Command,
}

Options is cli.Cli { folder as "-C --folder FOLDER", command as "COMMAND" }

type Command =
  | run  // watch the services and work the switches, until stopped
  | check  // look for mistakes in the files, and ask each service once
  | status  // show every switch
  | pin(feature: Text, position: Position, Terms)  // hold a feature on or off
  | unpin(feature: Text, Why)  // hand a feature back to the dimmer

type Position = on | off

data Why {
  why: Text?,  // a reason, for the journal
}

Why is cli.Cli { why as "--why TEXT" }

data Terms {
  length: Length?,  // let the pin run out after this long, such as 90s, 15m or 2h
  why: Text?,       // a reason, for the journal
}

Terms is cli.Cli { length as "--for LENGTH", why as "--why TEXT" }

fn Why.reason(self) -> Text {
  if @why is some(why) { "a person's choice ({why})" } else { "a person's choice" }
}

fn Terms.reason(self) -> Text {
  reason = Why { why: @why }.reason()
  if @length is some(lasting) { "{reason}, for {lasting}" } else { reason }
}

fn Options.folder_path(self) -> Path { @folder?.path() else "." }

fn read_config() -> Config {
  settings.load(() => {
    folder = cli.given<Options>().folder_path()
    settings.read_json<Config>("{folder}/dimmer.json")
  })
}

fn reread_lists() -> Lists {
  probe.for_services(read_config().services) catch e { fail error.other("{e}") }
}

fn run(folder: Path) {
  setup = read_config()
  table = setup.read_table(folder)
  probes = probe.for_services(setup.services)
  _ = sockets.until_signal(
    [:int, :term],
    10s,
    () => daemon.run(folder, setup, probes, table, reread_lists),
  )
}

fn check(folder: Path) {
  setup = read_config()
  table = setup.read_table(folder)
  probes = probe.for_services(setup.services)
  board = store.read(folder) catch e {
    Log.line("dimmer: can't tell whether features.csv is waiting: {e}")
    Board.new()
  }

  if status.waiting_line(board, table) is some(message) { fail Problem { message } }
  Console.print("features.csv has {table.size.with_noun("feature", "features")}")

  answers = tasks.map(setup.services, service => {
    tasks.map(probes[service.name], target => target.ask(service, setup.poll))
  })

  for at, service in setup.services {
    for place, target in probes[service.name] {
      Console.print("{target.replica.label()}: {describe(answers[at][place])}")
    }
  }

  if not answers.all(given => given.all(answer => answer is :counted(_))) {
    fail Problem { message: "not every service gave its counts" }
  }
}

fn describe(answer: Answer) -> Text {
  match answer {
    :counted(series) => {
      counts = histogram.sum(series)
      "{counts.slow} of {counts.total} responses have been slow"
    }
    :absent(why) => why
    :silent(why) => "it doesn't answer: {why}"
    :unreadable(why) => "its counts can't be read: {why}"
  }
}

fn saved_board(folder: Path) -> Board {
  board = store.read(folder)
  if board.features.is_empty() { fail Problem { message: "there are no switches here yet" } }
  board
}

// The switches are shown whatever is wrong with the other files, which is for `check` to report.
fn show_status(folder: Path) {
  board = saved_board(folder)
  table = some(latest_table(folder)) catch _ { none }
  io.write_stdout(status.report(board, table, Clock.now()))
}

// Without dimmer.json, the table's services go unchecked.
fn latest_table(folder: Path) -> Features {
  setup = read_config() catch _ { return features.read(folder) }
  setup.read_table(folder)
}

// Uses the table that the dimmer last took up, so that a mistake in the file can't hold up a pin.
fn pin(folder: Path, feature: Str, position: Position, terms: Terms) {
  // The pin has the length that was asked for, from the date at which it's made.
  claim before Board.pin(_, _, _, _, end) {
    last Clock.now returned date
      and if terms.length is some(asked) { end == date + asked.duration } else { end is none }
  }

  first_table = if store.read(folder).features.is_empty() {
    some(features.read(folder))
  } else {
    none
  }

  store.change(folder, (edit board) => {
    if board.features.is_empty() and first_table is some(table) { board.adopt(table) }
    now = Clock.now()
    deadline = terms.length.map(lasting => now + lasting.duration)
    board.pin(feature, position is :on, terms.reason(), deadline)
  })
}

fn unpin(folder: Path, feature: Str, why: Why) {
  _ = saved_board(folder)  // A change would create the folder, even if its name is mistyped.
  store.change(folder, (edit board) => board.unpin(feature, why.reason()))
}

fn main() -> u8 {
  options = cli.read<Options>("dimmer") catch e { return cli.report(e) }
  folder = options.folder_path()

  // The dimmer reports a service's trouble itself, and once, so the client needn't log each call.
  with Http = client.new_pool(quiet: true) {
    match options.command {
      :run => run(folder)
      :check => check(folder)
      :status => show_status(folder)
      :pin(feature, position, terms) => pin(folder, feature, position, terms)
      :unpin(feature, why) => unpin(folder, feature, why)
    } catch e {
      return io.report(1, "dimmer: {e}")
    }
  }

  0
}
