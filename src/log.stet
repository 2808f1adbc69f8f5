// The running dimmer's log, on standard error.
//
// Something that happens once is logged on the spot, so that a later failure can't hide it. Trouble
// that lasts would be logged at every poll, so it's returned to daemon.stet, which logs its
// changes.
import system

pub fn line(message: LogLine) { Log.line("{Clock.now()} {message}") }

// Logs a sentence that has been put together already. `line` would put it in quotes.
pub fn sentence(message: Str) { line(system.unquoted_line(message)) }
