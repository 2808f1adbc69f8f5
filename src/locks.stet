// The locks by which commands take turns at the switches, and a dimmer shows that it's running.
import file_details
import io
import ./layout

// Waits until nobody else is changing the switches. The turn lasts until the result is dropped.
pub fn take_turn(folder: Path) -> io.Lock {
  io.make_folders(layout.state(folder))
  io.lock(layout.turn_lock(folder))
}

// A dimmer has a lock beside state/, which outlasts the loss of that folder, and one inside, which
// is the only one if it can't write anywhere else.
pub type RunLocks { inner: io.Lock? = none, outer: io.Lock? = none }

pub type AnotherDimmer {}

pub AnotherDimmer is Shown {
  fn text(self) -> LogLine { "another dimmer is running in this folder" }
}

pub fn RunLocks.new() -> RunLocks { RunLocks {} }

// Takes each lock that this dimmer doesn't hold. Fails if another dimmer has one.
pub fn RunLocks.renew(edit self, folder: Path) {
  {
    hold(layout.inner_lock(folder), edit @inner)
    hold(layout.outer_lock(folder), edit @outer) catch io.Error {
      reason: :denied | :read_only | :full,
      ..,
    } {}
  } catch io.Error { reason: :busy, .. } {
    // Two dimmers with a lock each would keep each other out for good.
    @inner = none
    @outer = none
    fail AnotherDimmer {}
  }
}

// A lock on a file that has been deleted or replaced keeps nobody out.
fn hold(path: Path, edit lock: io.Lock?) {
  if lock is some(held)
      and file_details.metadata(path, follow: true) is some(named)
      and named.is_same_file(file_details.metadata_of(held.file)) {
    return
  }

  lock = none
  lock = io.lock(path, 0s)
}

// Only ask during a turn, or the asking could keep a dimmer from starting.
pub fn is_dimmer_running(folder: Path) -> Bool {
  is_held(layout.inner_lock(folder)) or is_held(layout.outer_lock(folder))
}

fn is_held(path: Path) -> Bool {
  if not io.exists(path) { return false }
  _probe = io.lock(path, 0s) catch io.Error { reason: :busy, .. } { return true }
  false
}
