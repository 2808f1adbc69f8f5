// Keeps the board in state/switches.json, and the journal in state/journal.log.
//
// A change is saved along with its lines for the journal, which are copied over afterward. So after
// a crash no switch lacks its explanation, and the journal tells of none that didn't happen.
import file_details
import format
import io
import json { Json }
import printf
import tasks
import ./board { Board }
import ./entries { Entry }
import ./log
import ./problem { Problem }

data Saved {
  board: format.Flat<Board>,
  begun: Moment? = none,  // When the board was made from nothing. Earlier releases didn't say.
  unjournaled: Unjournaled? = none,
}

// Lines that may not have reached the journal, and the offset in it where they belong. They have
// none until its size can be found, and aren't written before then.
data Unjournaled { lines: Text, offset: Size? = none }

Saved is Json { is_saved = true }

fn Saved.new() -> Saved {
  Saved { board: format.Flat(Board.new()), begun: Clock.now() }
}

fn Saved.was_begun_after(self, other: Saved) -> Bool {
  begun = @begun else return false
  earlier = other.begun else return true
  begun > earlier
}

fn Saved.add_lines(edit self, lines: Str) {
  var due = @unjournaled.take() else Unjournaled { lines: "" }
  due.lines.add(lines)
  @unjournaled = due
}

// Returns an empty board if none has been saved.
pub fn read(folder: Path) -> Board {
  if load(folder) is some(saved) { saved.board.value } else { Board.new() }
}

// How long a command waits for a running dimmer to write a missing file: three default polls.
const patience = 15s

// Makes a command's change. If the file is missing and a dimmer is running, this waits for the
// dimmer to write it, since a new board would take the place of the one that the dimmer knows.
pub fn change(folder: Path, edit_board: fn(edit Board) fails Problem | io.Error) {
  deadline = Clock.monotonic() + patience
  loop {
    turn = take_turn(folder)
    var found = load(folder)
    if found is not none or not is_dimmer_running(folder) {
      if apply(folder, edit found, edit_board) is some(trouble) { fail trouble }
      return
    }

    _ = take turn  // The dimmer needs a turn, to write the file.
    while not io.exists("{folder}/state/switches.json") {
      if Clock.monotonic() >= deadline or tasks.sleep(100ms) is not :woke {
        fail Problem {
          message: "state/switches.json is gone, so try again once the dimmer has written it",
        }
      }
    }
  }
}

// The running dimmer's hold on its folder, and the file as it last read or saved it.
//
// It has a lock beside state/, which outlasts the loss of that folder, and one inside, which is
// the only one if it can't write anywhere else.
pub type Keeper {
  folder: Path,
  known: Saved?,
  inner_lock: io.Lock? = none,
  outer_lock: io.Lock? = none,
}

pub type AnotherDimmer {}

pub AnotherDimmer is Shown {
  fn text(self) -> LogLine { "another dimmer is running in this folder" }
}

// Fails if another dimmer is running, or the file is damaged.
pub fn Keeper.new(folder: Path) -> Keeper {
  _turn = take_turn(folder)
  var keeper = Keeper { folder, known: none }
  keeper.lock_folder()
  keeper.known = load(folder)
  keeper
}

// Makes the dimmer's change, having first put back its file and its locks if they're gone. Returns
// any trouble that didn't stop it.
pub fn Keeper.change(edit self, edit_board: fn(edit Board) fails Problem | io.Error) -> Problem? {
  _turn = take_turn(@folder)
  @read_or_put_back()  // This comes first, so that a dimmer that has taken the locks gets the pins.

  var lock_trouble: Problem? = none
  @lock_folder() catch io.Error(e) {
    lock_trouble = Problem { message: "a lock file can't be made again: {e}" }
  }

  apply(@folder, edit @known, edit_board) else lock_trouble
}

// A command begins a new board if the file and both locks go within one poll. Of two boards the
// older is kept, so that two dimmers would agree on which.
fn Keeper.read_or_put_back(edit self) {
  if load(@folder) is some(found) {
    if @known is some(known) and found.was_begun_after(known) {
      @known = put_back(@folder, copy known, found)
    } else {
      @known = found
    }
  } else if @known is some(known) {
    save(@folder, known)
    log.line("state/switches.json was gone, so it has been written again")
  }
}

// Saves the known board over the new one, with lines that tell what that changes.
fn put_back(folder: Path, take known: Saved, new: Saved) -> Saved {
  now = Clock.now()
  reason = "state/switches.json was gone and begun afresh, so it has been written again as it was"
  if new.unjournaled is some(due) { known.add_lines(due.lines) }
  for entry in known.board.value.explain_replacing(new.board.value, reason) {
    known.add_lines(line(entry, now))
  }

  save(folder, known)
  log.sentence(reason)
  for name in known.board.value.pins_lost_from(new.board.value) {
    log.line("the new pin on {name} is lost, so make it again")
  }

  known
}

fn Keeper.lock_folder(edit self) {
  {
    hold("{@folder}/state/run.lock", edit @inner_lock)
    hold("{@folder}/run.lock", edit @outer_lock) catch io.Error {
      reason: :denied | :read_only | :full,
      ..,
    } {}
  } catch io.Error { reason: :busy, .. } {
    // Two dimmers with a lock each would keep each other out for good.
    @inner_lock = none
    @outer_lock = none
    fail AnotherDimmer {}
  }
}

// A lock on a file that has been deleted or replaced keeps nobody out.
fn hold(path: Path, edit lock: io.Lock?) {
  if lock is some(held)
      and file_details.metadata(path, follow: true) is some(named)
      and named.is_same_file(file_details.metadata_of(held.file)) {
    return
  }

  lock = none
  lock = io.lock(path, 0s)
}

// Only ask during a turn, or the asking could keep a dimmer from starting.
fn is_dimmer_running(folder: Path) -> Bool {
  is_held("{folder}/state/run.lock") or is_held("{folder}/run.lock")
}

fn is_held(path: Path) -> Bool {
  if not io.exists(path) { return false }
  _probe = io.lock(path, 0s) catch io.Error { reason: :busy, .. } { return true }
  false
}

fn take_turn(folder: Path) -> io.Lock {
  io.make_folders("{folder}/state")
  io.lock("{folder}/state/")
}

// Every change goes through here, during a turn. `known` is what the file has, before and after.
// If `edit_board` fails, nothing is saved. Trouble with the journal stops nothing, and is returned.
fn apply(
  folder: Path,
  edit known: Saved?,
  edit_board: fn(edit Board) fails Problem | io.Error,
) -> Problem? {
  was = known else Saved.new()
  var saved = copy was
  edit_board(edit saved.board.value)

  now = Clock.now()
  for entry in saved.board.value.take_entries() { saved.add_lines(line(entry, now)) }

  var trouble: io.Error? = none
  if edit saved.unjournaled is some(due) and due.offset is none {
    { due.offset = journal_size(folder) } catch e { trouble = e }
  }

  // Lines that were left over are saved again too, since that run's save may not have been synced.
  if saved != was or saved.unjournaled is not none {
    save(folder, saved)
    known = copy saved
  }

  due = try saved.unjournaled.take()
  if due.offset is some(offset) {
    add_to_journal(folder, due.lines, offset) catch e { trouble = e }
  }

  if trouble is some(e) {
    return Problem { message: "the switches are saved, but the journal has to catch up later: {e}" }
  }

  save(folder, saved)
  known = saved
  none
}

fn line(entry: Entry, now: Moment) -> Text {
  reason = printf.replace_control_chars(entry.reason.words().list().join(" "))
  "{now} {entry.subject} {entry.event.name}: {reason}\n"
}

fn load(folder: Path) -> Saved? {
  contents = io.read("{folder}/state/switches.json") catch io.Error { reason: :missing, .. } {
    return none
  }

  json.decode_saved<Saved>(contents) catch e {
    fail Problem { message: "state/switches.json is damaged: {e}" }
  }
}

fn save(folder: Path, saved: Saved) {
  io.save("{folder}/state/switches.json", json.pretty(json.encode(saved)) + "\n")
}

fn journal_size(folder: Path) -> Size {
  if io.stat("{folder}/state/journal.log") is some(file) { file.size } else { 0 }
}

fn add_to_journal(folder: Path, lines: Str, offset: Size) {
  // Waiting for another program's lock on it would hold up every switch.
  var journal = io.open_appender("{folder}/state/journal.log", wait: 0s)

  // An interrupted try may have left some of the lines, with zeros where a power cut tore them.
  // Anything else there isn't ours to erase.
  added = journal.size - offset
  if 0 < added <= lines.size
      and journal.file.read_exact(offset, added) is some(found)
      and every at in 0..added { found[at] == lines[at] or found[at] == 0 } {
    journal.cut_to(offset)
  }

  journal.add(lines)
  journal.sync()
}
