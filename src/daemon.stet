// The running dimmer. Each service has a task that polls it, so that one that hangs holds up no
// other. Another watches the table for edits, and one more acts on what they all find.
import error
import settings
import system
import tasks
import ./board { Board }
import ./config { Config }
import ./features { Features }
import ./gauge { Gauge }
import ./health { Reading, Replica }
import ./observations { Observations }
import ./policy
import ./probe { Probe }
import ./problem { Problem }
import ./store { Keeper }

// Only the latest news is kept, so the pollers never wait, and a late step doesn't act on old news.
type Noticeboard {
  table: Features,
  readings: Map<Text, Reading?> = Map(),
  is_unread: Bool = true,
  posted: tasks.Notify,
}

shared port News = Noticeboard {
  post_reading,
  post_table,
  mark_read,
  latest_readings,
  latest_table,
}

fn Noticeboard.post_reading(edit self, service: Str, reading: Reading?) {
  @readings[service] = reading
  @is_unread = true
  @posted.wake_all()
}

// The next reading wakes the task that acts.
fn Noticeboard.post_table(edit self, take table: Features) { @table = table }

// Returns whether there was anything new.
fn Noticeboard.mark_read(edit self) -> Bool { replace(edit @is_unread, false) }

fn Noticeboard.latest_readings(self) -> Map<Text, Reading?> { @readings }

fn Noticeboard.latest_table(self) -> Features { @table }

// Runs until the task is canceled.
pub fn run(folder: Path, setup: Config, probes: [Probe], table: Features) {
  // Pins are for people.
  claim Board.pin never called
  claim Board.unpin never called

  var keeper = Keeper(folder)  // A damaged file should stop the start, while somebody is watching.

  posted = tasks.Notify.new()
  with News = Noticeboard { table, posted } {
    _ = tasks.all(
      () => act_on_news(edit keeper, setup, posted),
      () => watch_table(folder, setup),
      () => tasks.map(probes, each_probe => poll(each_probe, setup)),
    )
  }
}

fn poll(target: Probe, setup: Config) {
  var meter = Gauge(setup.window), logged: health.Kind? = none
  loop {
    next_poll = Clock.monotonic() + setup.poll
    answer = target.ask(setup.poll)
    if tasks.is_canceled() { return }

    finding = meter.record(target.service.metric, answer, Clock.monotonic())
    reading = health.judge(target.service, [Replica { id: target.replica, finding }])
    News.post_reading(target.service.name, reading)
    if reading is some(latest) and latest.verdict.kind() != logged {
      logged = latest.verdict.kind()
      log(latest.verdict.describe(target.service))
    }

    if tasks.sleep(max(next_poll - Clock.monotonic(), 0s)) is not :woke { return }
  }
}

// An edit with a mistake in it is logged, and the last good table stays in use.
fn watch_table(folder: Path, setup: Config) {
  settings.on_reload(
    ["{folder}/features.csv"],
    setup.poll,
    _ => setup.read_table(folder) catch Problem(e) { fail error.other("{e}") },
    table => News.post_table(table),
  )
}

// A step that can't be saved is decided afresh at the next news.
fn act_on_news(edit keeper: Keeper, setup: Config, posted: tasks.Notify) {
  var seen = Observations(), logged: Text? = none
  while posted.wait_until(forever, () => News.mark_read()) {
    trouble = catch_up(edit keeper, setup, edit seen) catch e { some("{e}") }
    if trouble != logged { log(trouble else "the trouble is over") }
    logged = trouble
  }

  // If the file has gone since the last poll, the next run would take that for a reset.
  as_cleanup(() => keeper.change((edit _) => {})) catch e { log("{e}") }
}

// Takes every step that's due. Returns why the table has to wait, if it does.
fn catch_up(edit keeper: Keeper, setup: Config, edit seen: Observations) -> Text? {
  // Switches are timed, and steps are decided, by the clock, and with no switch still to be saved.
  claim before Observations.note_switches(_, board, now) {
    last Clock.monotonic returned time and now == time and board.entries.is_empty()
  }

  claim before policy.step(_, _, _, now) { last Clock.monotonic returned time and now == time }

  var refusal: Text? = none, has_acted = true
  while has_acted and not tasks.is_canceled() {
    // A signal lets the step finish, so that the journal is complete when the dimmer exits.
    as_cleanup(() => keeper.change((edit board) => {
      refusal = none
      board.adopt(News.latest_table()) catch e { refusal = e.message }

      // A switch is only timed once it's saved, so if the table made any, go round again.
      if not board.entries.is_empty() { return }

      now = Clock.monotonic()
      for service, reading in News.latest_readings() { seen.note_reading(service, reading) }
      seen.note_switches(board, now)
      has_acted = policy.step(edit board, seen, setup, now)
    }))
  }

  refusal
}

fn log(message: Str) { Log.line("{Clock.now()} {system.unquoted_line(message)}") }
