// A failure that the person who runs the dimmer can do something about.
import system

pub data Problem { message: Text }

pub Problem is Shown {
  fn text(self) -> LogLine { system.unquoted_line(@message) }
}
