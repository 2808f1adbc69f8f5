// The running dimmer. Each replica is asked in a task of its own, so that one that hangs holds up
// no other. Two others watch the files for edits, and one more acts on what they all find.
import error
import settings
import tasks
import ./board { Board }
import ./config { Config, Service }
import ./features { Features }
import ./fleet { Fleet }
import ./health { Replica }
import ./locks { AnotherDimmer }
import ./log
import ./observations { Observations }
import ./policy
import ./probe { Answer, Lists, Probe, ReplicaId }
import ./problem { Problem }
import ./store { Keeper }

// Only the latest news is kept, so the pollers never wait, and a late step doesn't act on old news.
type Noticeboard {
  table: Features,
  fleets: Map<Text, Fleet>,
  is_unread: Bool = true,
  posted: tasks.Notify,
}

shared port News = Noticeboard {
  post_answer,
  post_lists,
  post_table,
  mark_read,
  latest_probes,
  latest_replicas,
  latest_table,
}

// Returns what there is to log.
fn Noticeboard.post_answer(
  edit self,
  id: ReplicaId,
  answer: Answer,
  now: MonotonicTime,
) -> List<Text> {
  @fleets[id.service].record(id, answer, now)
  @is_unread = true
  @posted.wake_all()
  @fleets[id.service].take_changes()
}

// After an edit, the next answer wakes the task that acts. Adding or removing a service waits for a
// restart.
fn Noticeboard.post_lists(edit self, lists: Lists) {
  for service, edit replicas in @fleets {
    if lists.get(service) is some(probes) { replicas.relist(probes) }
  }
}

fn Noticeboard.post_table(edit self, take table: Features) { @table = table }

// Returns whether there was anything new.
fn Noticeboard.mark_read(edit self) -> Bool { replace(edit @is_unread, false) }

fn Noticeboard.latest_probes(self, service: Str) -> List<Probe> { @fleets[service].probes() }

fn Noticeboard.latest_replicas(self, service: Str) -> List<Replica> { @fleets[service].replicas() }

fn Noticeboard.latest_table(self) -> Features { @table }

// Runs until the task is canceled.
pub fn run(
  folder: Path,
  setup: Config,
  probes: Lists,
  table: Features,
  read_lists: concurrent fn() -> Lists fails error.Error,
) {
  // Pins are for people. The dimmer only lifts those that have run out.
  claim Board.pin never called
  claim Board.unpin never called

  var keeper = Keeper(folder)  // A damaged file should stop the start, while somebody is watching.

  posted = tasks.Notify.new()
  fleets: Map<Text, Fleet> = Map.of(setup.services, service => {
    (service.name, Fleet(service, setup.window, probes[service.name]))
  })

  with News = Noticeboard { table, fleets, posted } {
    _ = tasks.all(
      () => act_on_news(edit keeper, setup, posted),
      () => watch_table(folder, setup),
      () => watch_lists(folder, setup.poll, read_lists),
      () => tasks.map(setup.services, service => poll(service, setup.poll)),
    )
  }
}

// Each answer is posted as it arrives. A replica that hangs is given up when the next poll is due.
fn poll(service: Service, period: Duration) {
  loop {
    next_poll = Clock.monotonic() + period
    _ = tasks.map(News.latest_probes(service.name), target => {
      answer = target.ask(service, period)
      if tasks.is_canceled() { return }
      for line in News.post_answer(target.replica, answer, Clock.monotonic()) { log.sentence(line) }
    })

    if tasks.sleep(max(next_poll - Clock.monotonic(), 0s)) is not :woke { return }
  }
}

// An edit with a mistake in it is logged, and the last good table stays in use.
fn watch_table(folder: Path, setup: Config) {
  settings.on_reload(
    ["{folder}/features.csv"],
    setup.poll,
    _ => setup.read_table(folder) catch Problem(e) { fail error.other("{e}") },
    table => News.post_table(table),
  )
}

// The last good lists outlast a mistake too.
fn watch_lists(folder: Path, period: Duration, read_lists: fn() -> Lists fails error.Error) {
  settings.on_reload(
    ["{folder}/dimmer.json"],
    period,
    _ => read_lists(),
    lists => News.post_lists(lists),
  )
}

// A step that can't be saved is decided afresh at the next news.
fn act_on_news(edit keeper: Keeper, setup: Config, posted: tasks.Notify) {
  var seen = Observations(), logged: Text? = none
  while posted.wait_until(forever, () => News.mark_read()) {
    trouble = catch_up(edit keeper, setup, edit seen) catch e {
      // This one stands by, and will have to time everything afresh if the other stops.
      if e is AnotherDimmer(_) { seen = Observations() }
      some("{e}")
    }

    if trouble != logged { log.sentence(trouble else "the trouble is over") }
    logged = trouble
  }

  // If the file has gone since the last poll, the next run would take that for a reset.
  trouble = as_cleanup(() => keeper.change((edit _) => {})?.message) catch e { some("{e}") }
  if trouble is some(message) { log.sentence(message) }
}

// Takes every step that's due. Returns any trouble that didn't stop the last round, as when the
// journal or the table has to wait.
fn catch_up(edit keeper: Keeper, setup: Config, edit seen: Observations) -> Text? {
  // Switches are timed, and steps are decided, by the clock, and with no switch still to be saved.
  claim before Observations.note_switches(_, board, now) {
    last Clock.monotonic returned time and now == time and board.entries.is_empty()
  }

  claim before policy.step(_, _, _, now) { last Clock.monotonic returned time and now == time }

  // A pin's time goes by the date alone, so it doesn't matter when this run began.
  claim before Board.end_pins(_, now) { last Clock.now returned date and now == date }

  var trouble: Text? = none
  while not tasks.is_canceled() {
    // A signal lets the round finish, so that the journal is complete when the dimmer exits.
    round = as_cleanup(() => play_round(edit keeper, setup, edit seen))
    trouble = round.trouble
    if not round.has_changed_board { break }
  }

  trouble
}

// After a change there may be more to do, so another round follows.
data Round { has_changed_board: Bool = false, trouble: Text? = none }

// Takes up the latest table, or else takes one step, and saves that.
fn play_round(edit keeper: Keeper, setup: Config, edit seen: Observations) -> Round {
  var round = Round {}
  store_trouble = keeper.change((edit board) => {
    board.adopt(News.latest_table()) catch e { round.trouble = e.message }

    // A switch is only timed once it's saved, so any that the table made get a round to themselves.
    round.has_changed_board =
      not board.entries.is_empty() or take_step(edit board, setup, edit seen)
  })

  if store_trouble is some(problem) { round.trouble = problem.message }
  round
}

// Notes the latest news, and does the most urgent thing that's due. Returns false if there's none.
fn take_step(edit board: Board, setup: Config, edit seen: Observations) -> Bool {
  now = Clock.monotonic()
  for service in setup.services {
    replicas = News.latest_replicas(service.name)
    seen.note_reading(service.name, health.judge(service, replicas))
    seen.note_replicas(service.name, replicas)
  }

  seen.note_watched(board)
  seen.note_switches(board, now)

  // A pin's own switch has been noted by now, however short the pin. Lifting it ends the round, so
  // that a table that was waiting for it is taken up before the next step.
  board.end_pins(Clock.now()) or policy.step(edit board, seen, setup, now)
}
