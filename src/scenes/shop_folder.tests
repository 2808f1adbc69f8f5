// What the scenes read from the dimmer's folder and its commands, and what they do to its files.
import file_details
import io
import json
import server/scenarios {
  CommandResult, HostProcess, main_host, read_file, remove_file, run_command, start_command,
  write_file,
}

// ## Reading it

// Returns the switches as checkout reads them, or none if their file is missing.
pub fn saved_switches() -> Map<Text, Bool>? {
  json.parse(try read_file("state/switches.json")).at("switches").decode<Map<Text, Bool>>()
}

pub fn switches() -> Map<Text, Bool> { saved_switches() else panic("the switches have been saved") }

pub data JournalLine { subject: Text, event: Text, reason: Text }

// Returns none for a line that's torn.
fn JournalLine.parse(line: Str) -> JournalLine? {
  (heading, reason) = line.cut_text(": ")
  [_time, subject, event] = heading.split(' ').list() else return none
  if (try reason).is_blank() { return none }
  JournalLine { subject, event, reason: try reason }
}

// Returns whether the line puts its feature on, or none if it moves no switch.
pub fn JournalLine.position(self) -> Bool? {
  if @event is "on" | "off" { @event == "on" } else { none }
}

pub fn read_journal(folder: Str = ".") -> List<JournalLine> {
  lines = (read_file("{folder}/state/journal.log") else "").lines()
  lines.map(line => JournalLine.parse(line) else panic("the journal has a torn line"))
}

// Returns the journal's lines without their times, apart from those for the first table.
pub fn journal(folder: Str = ".") -> List<Text> {
  read_journal(folder)
    .filter(line => line.reason != "it's new in the table")
    .map(line => "{line.subject} {line.event}: {line.reason}")
}

pub fn events() -> Text { journal().map(line => line.cut(':').0).join(", ") }

// Returns the feature's position and standing, as `status` gives them.
pub fn status_of(name: Str) -> Text {
  lines = run_command("status").stdout.lines()
  row = lines.first_where(line => line.starts_with("{name} ")) else panic("{name} has no row")
  row.words().list()[1..].join(" ")
}

// Returns the log's lines without their times.
pub fn log_of(dimmer: HostProcess) -> List<Text> {
  dimmer.stderr().lines().filter_map(line => copy line.cut(' ').1)
}

pub fn expect_no_room_for_a_dimmer() {
  another = start_command("run")
  expect another.wait_for_exit(100ms) == 1
  expect another.stderr() == "dimmer: another dimmer is running in this folder\n"
}

// Returns whether the command failed with these words, and printed nothing else.
pub fn is_refusal(command: CommandResult, words: Str) -> Bool {
  command.exit_code == 1 and command.stdout == "" and command.stderr.contains(words)
}

// ## Setting it up

// Leaves reviews off, so that a run tries it after a minute.
pub fn dim_reviews() {
  _ = run_command("pin reviews off")
  _ = run_command("unpin reviews")
}

// Returns the events after those of `dim_reviews`.
pub fn later_events() -> Text {
  events().trim_prefix("reviews off, reviews pinned, reviews unpinned").trim_prefix(", ")
}

// What an earlier release knew of the switches. It saved no times, and no date of beginning.
pub data EarlierBoard {
  off: List<Text> = [],
  pinned: List<Text> = [],
  trial: Text? = none,
  waits: Map<Text, Int> = Map(),
}

// Writes the switches as that release saved them, and the table that it had taken up.
pub fn write_earlier_state(board: EarlierBoard) {
  names = ["basket", "recommendations", "bundles", "reviews"]
  switches: Map<Text, Bool> = Map.of(names, name => (name, not board.off.has(name)))
  trial = if board.trial is some(name) { "\"trial\": \"{name}\"," } else { "" }
  write_file(
    "state/switches.json",
    """
      \{"switches": {json.encode(switches)}, "pinned": {json.encode(board.pinned)}, {trial}
      "waits": {json.encode(board.waits)}, "features": \{
      "basket": \{"is_required": true, "value": 0, "needs": [], "loads": \{"catalog": 40}},
      "recommendations": \{"is_required": false, "value": 30, "needs": [], "loads": \{"catalog": 25}},
      "bundles": \{"is_required": false, "value": 10, "needs": ["recommendations"], "loads": \{"catalog": 10}},
      "reviews": \{"is_required": false, "value": 5, "needs": [], "loads": \{"catalog": 25}}}}
      """,
  )
  write_last_rows("bundles,optional,10,recommendations,10\nreviews,optional,5,,25")
}

// Writes that table, with these rows in place of those of bundles and reviews.
pub fn write_last_rows(rows: Str) {
  write_file(
    "features.csv",
    """
      feature,kind,value,needs,load:catalog
      basket,required,,,40
      recommendations,optional,30,,25
      {rows}

      """,
  )
}

// ## Harming it

// Unlike `remove_file`, this takes a folder or a link too. It tries again if the dimmer puts a file
// back in a folder that it's emptying.
pub fn delete(path: Path) {
  main_host().run_function(() => {
    {
      io.remove_tree(path) catch io.Error { reason: :not_empty, .. } { io.remove_tree(path) }
    } catch e {
      panic("{e}")
    }
  })
}

pub type Loss = file | folder

pub fn lose_switches(loss: Loss) {
  delete(if loss is :file { "state/switches.json" } else { "state" })
}

pub fn link_journal(target: Path) {
  main_host().run_function(() => {
    file_details.make_symlink(target, "state/journal.log") catch e { panic("{e}") }
  })
}

pub type Obstacle = nothing | folder | link_out | link_to_itself | forbidden | reader_with_lock

// Keeps the dimmer from its journal while `scene` runs, and then puts that back as it was.
pub fn with_obstacle(obstacle: Obstacle, scene: fn()) {
  path: Path = "state/journal.log"
  match obstacle {
    :nothing => scene()
    :forbidden => {
      main_host().edit_disk(disk => disk.denied.push("state/journal.log"))
      scene()
      main_host().edit_disk(disk => disk.denied.clear())
    }
    :reader_with_lock => {
      lock = main_host().run_function(() => io.lock(path, shared: true) catch e { panic("{e}") })
      scene()
      _ = take lock
    }
    :folder | :link_out | :link_to_itself => {
      kept = read_file("state/journal.log") else ""
      remove_file("state/journal.log")
      if obstacle is :folder {
        write_file("state/journal.log/keep", "")
      } else {
        link_journal(if obstacle is :link_out { "../j.log" } else { "journal.log" })
      }

      scene()
      delete(path)
      write_file("state/journal.log", kept)
    }
  }
}
