// Writes state/journal.log. store.stet decides when.
import io
import printf
import ./entries { Entry }
import ./layout

pub fn line(entry: Entry, now: Moment) -> Text {
  reason = printf.replace_control_chars(entry.reason.words().list().join(" "))
  "{now} {entry.subject} {entry.event.name}: {reason}\n"
}

pub fn size(folder: Path) -> Size {
  if io.stat(layout.journal(folder)) is some(file) { file.size } else { 0 }
}

// Adds lines that belong at this offset. Doing it again after an interruption repeats nothing.
pub fn add(folder: Path, lines: Str, offset: Size) {
  // Waiting for another program's lock on it would hold up every switch.
  var journal = io.open_appender(layout.journal(folder), wait: 0s)

  // An interrupted try may have left some of the lines, with zeros where a power cut tore them.
  // Anything else there isn't ours to erase.
  added = journal.size - offset
  if 0 < added <= lines.size
      and journal.file.read_exact(offset, added) is some(found)
      and every at in 0..added { found[at] == lines[at] or found[at] == 0 } {
    journal.cut_to(offset)
  }

  journal.add(lines)
  journal.sync()
}
