// Keeps the board in state/switches.json. Every change to it, or to the journal, goes through here.
//
// A change is saved along with its lines for the journal, which are copied over afterward. So after
// a crash no switch lacks its explanation, and the journal tells of none that didn't happen.
import format
import io
import json { Json }
import tasks
import ./board { Board }
import ./entries { Entry }
import ./journal
import ./layout
import ./locks { RunLocks }
import ./log
import ./problem { Problem }

data Saved {
  board: format.Flat<Board>,
  begun: Moment? = none,  // When the board was made from nothing. Earlier releases didn't say.
  unjournaled: Unjournaled? = none,
}

// Lines that may not have reached the journal, and the offset in it where they belong. They have
// none until its size can be found, and aren't written before then.
data Unjournaled { lines: Text, offset: Size? = none }

Saved is Json { is_saved = true }

fn Saved.new() -> Saved {
  Saved { board: format.Flat(Board.new()), begun: Clock.now() }
}

fn Saved.was_begun_after(self, other: Saved) -> Bool {
  begun = @begun else return false
  earlier = other.begun else return true
  begun > earlier
}

fn Saved.add_lines(edit self, lines: Str) {
  var due = @unjournaled.take() else Unjournaled { lines: "" }
  due.lines.add(lines)
  @unjournaled = due
}

fn Saved.add_entries(edit self, entries: [Entry]) {
  now = Clock.now()
  for entry in entries { @add_lines(journal.line(entry, now)) }
}

// Returns an empty board if none has been saved.
pub fn read(folder: Path) -> Board {
  if load(folder) is some(saved) { saved.board.value } else { Board.new() }
}

// How long a command waits for a running dimmer to write a missing file: three default polls.
const patience = 15s

// Makes a command's change. If the file is missing and a dimmer is running, this waits for the
// dimmer to write it, since a new board would take the place of the one that the dimmer knows.
pub fn change(folder: Path, edit_board: fn(edit Board) fails Problem | io.Error) {
  deadline = Clock.monotonic() + patience
  loop {
    turn = locks.take_turn(folder)
    var found = load(folder)
    if found is not none or not locks.is_dimmer_running(folder) {
      if apply(folder, edit found, edit_board) is some(trouble) { fail trouble }
      return
    }

    _ = take turn  // The dimmer needs a turn, to write the file.
    while not io.exists(layout.switches(folder)) {
      if Clock.monotonic() >= deadline or tasks.sleep(100ms) is not :woke {
        fail Problem {
          message: "state/switches.json is gone, so try again once the dimmer has written it",
        }
      }
    }
  }
}

// The running dimmer's hold on its folder, and the file as it last read or saved it.
pub type Keeper { folder: Path, known: Saved?, run_locks: RunLocks }

// Fails if another dimmer is running, or the file is damaged.
pub fn Keeper.new(folder: Path) -> Keeper {
  _turn = locks.take_turn(folder)
  var keeper = Keeper { folder, known: none, run_locks: RunLocks() }
  keeper.run_locks.renew(folder)
  keeper.known = load(folder)
  keeper
}

// Makes the dimmer's change, having first put back its file and its locks if they're gone. Returns
// any trouble that didn't stop it.
pub fn Keeper.change(edit self, edit_board: fn(edit Board) fails Problem | io.Error) -> Problem? {
  _turn = locks.take_turn(@folder)
  @read_or_put_back()  // This comes first, so that a dimmer that has taken the locks gets the pins.

  var lock_trouble: Problem? = none
  @run_locks.renew(@folder) catch io.Error(e) {
    lock_trouble = Problem { message: "a lock file can't be made again: {e}" }
  }

  apply(@folder, edit @known, edit_board) else lock_trouble
}

// A command begins a new board if the file and both locks go within one poll. Of two boards the
// older is kept, so that two dimmers would agree on which.
fn Keeper.read_or_put_back(edit self) {
  if load(@folder) is some(found) {
    if @known is some(known) and found.was_begun_after(known) {
      @known = put_back(@folder, copy known, found)
    } else {
      @known = found
    }
  } else if @known is some(known) {
    save(@folder, known)
    log.line("state/switches.json was gone, so it has been written again")
  }
}

// Saves the known board over the new one, with lines that tell what that changes.
fn put_back(folder: Path, take known: Saved, new: Saved) -> Saved {
  reason = "state/switches.json was gone and begun afresh, so it has been written again as it was"
  if new.unjournaled is some(due) { known.add_lines(due.lines) }
  known.add_entries(known.board.value.explain_replacing(new.board.value, reason))

  save(folder, known)
  log.sentence(reason)
  for name in known.board.value.pins_lost_from(new.board.value) {
    log.line("the new pin on {name} is lost, so make it again")
  }

  known
}

// Every change goes through here, during a turn. `known` is what the file has, before and after.
// If `edit_board` fails, nothing is saved. Trouble with the journal stops nothing, and is returned.
fn apply(
  folder: Path,
  edit known: Saved?,
  edit_board: fn(edit Board) fails Problem | io.Error,
) -> Problem? {
  was = known else Saved.new()
  var saved = copy was
  edit_board(edit saved.board.value)
  saved.add_entries(saved.board.value.take_entries())

  // Lines that were left over are saved again too, since that run's save may not have been synced.
  if saved.unjournaled.take() is some(due) {
    return save_with_lines(folder, edit known, saved, due)
  }

  if saved != was { commit(folder, edit known, saved) }
  none
}

// Saves the board with its lines, copies those to the journal, and saves it again without them.
fn save_with_lines(
  folder: Path,
  edit known: Saved?,
  take saved: Saved,
  due: Unjournaled,
) -> Problem? {
  offset = (due.offset else journal.size(folder)) catch e {
    commit(folder, edit known, Saved { ..saved, unjournaled: due })
    return journal_trouble(e)
  }

  commit(folder, edit known, Saved { ..saved, unjournaled: Unjournaled { ..due, offset } })
  journal.add(folder, due.lines, offset) catch e { return journal_trouble(e) }
  commit(folder, edit known, saved)
  none
}

fn journal_trouble(e: io.Error) -> Problem {
  Problem { message: "the switches are saved, but the journal has to catch up later: {e}" }
}

fn commit(folder: Path, edit known: Saved?, take saved: Saved) {
  save(folder, saved)
  known = saved
}

fn load(folder: Path) -> Saved? {
  contents = io.read(layout.switches(folder)) catch io.Error { reason: :missing, .. } {
    return none
  }

  json.decode_saved<Saved>(contents) catch e {
    fail Problem { message: "state/switches.json is damaged: {e}" }
  }
}

fn save(folder: Path, saved: Saved) {
  io.save(layout.switches(folder), json.pretty(json.encode(saved)) + "\n")
}
