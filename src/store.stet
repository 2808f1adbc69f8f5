// Keeps the board in state/switches.json, and the journal in state/journal.log.
//
// A change is saved along with its lines for the journal, which are copied over afterward. So after
// a crash no switch lacks its explanation, and the journal tells of none that didn't happen.
import format
import io
import json { Json }
import printf
import ./board { Board, Entry }
import ./problem { Problem }

data Saved { board: format.Flat<Board>, unjournaled: Unjournaled? = none }

// Lines that may not have reached the journal, and the offset in it where they belong.
data Unjournaled { lines: Text, offset: Size }

Saved is Json { is_saved = true }

// Returns an empty board if none has been saved.
pub fn read(folder: Path) -> Board { load(folder).board.value }

// Every change goes through here, and processes take turns. If `edit_board` fails, nothing is
// saved.
pub fn change(folder: Path, edit_board: fn(edit Board) fails Problem | io.Error) {
  io.make_folders("{folder}/state")
  _turn = io.lock("{folder}/state/")
  was = load(folder)
  var saved = copy was
  edit_board(edit saved.board.value)

  now = Clock.now()
  for entry in saved.board.value.take_entries() {
    var due = saved.unjournaled.take() else Unjournaled { lines: "", offset: journal_size(folder) }
    due.lines.add(line(entry, now))
    saved.unjournaled = due
  }

  // Lines that were left over are saved again too, since that run's save may not have been synced.
  if saved != was or saved.unjournaled is not none { save(folder, saved) }

  if saved.unjournaled.take() is some(due) {
    add_to_journal(folder, due) catch e {
      fail Problem { message: "the switches are saved, but the journal has to catch up later: {e}" }
    }

    save(folder, saved)
  }
}

fn line(entry: Entry, now: Moment) -> Text {
  reason = printf.replace_control_chars(entry.reason.words().list().join(" "))
  "{now} {entry.subject} {entry.event.name}: {reason}\n"
}

fn load(folder: Path) -> Saved {
  contents = io.read("{folder}/state/switches.json") catch io.Error { reason: :missing, .. } {
    return Saved { board: format.Flat(Board.new()) }
  }

  json.decode_saved<Saved>(contents) catch e {
    fail Problem { message: "state/switches.json is damaged: {e}" }
  }
}

fn save(folder: Path, saved: Saved) {
  io.save("{folder}/state/switches.json", json.pretty(json.encode(saved)) + "\n")
}

fn journal_size(folder: Path) -> Size {
  if io.stat("{folder}/state/journal.log") is some(file) { file.size } else { 0 }
}

fn add_to_journal(folder: Path, due: Unjournaled) {
  var journal = io.open_appender("{folder}/state/journal.log")

  // An interrupted try may have left some of the lines, with zeros where a power cut tore them.
  // Anything else there isn't ours to erase.
  added = journal.size - due.offset
  if 0 < added <= due.lines.size
      and journal.file.read_exact(due.offset, added) is some(found)
      and every at in 0..added { found[at] == due.lines[at] or found[at] == 0 } {
    journal.cut_to(due.offset)
  }

  journal.add(due.lines)
  journal.sync()
}
