import ./helpers { board_of, names_off, shop_rows, table_of, told }

test "a feature goes off with all that needs it, and each gets its own reason" {
  var board = board_of("c,optional,1,b,,\nb,optional,1,a,,\na,optional,1,,,\nd,optional,1,,,")
  board.dim(["a"], "slow")
  expect names_off(board) == "c b a"
  expect told(edit board)
    == ["c off: it can't be on without b", "b off: it can't be on without a", "a off: slow"]
}

test "neither a required feature nor what it needs can be switched off" {
  var board = board_of("pay,required,,fraud,,\nfraud,optional,1,,,")
  expect board.dim([each("pay", "fraud")], "slow") fails Problem {
    message: "pay has to stay on, since it's required or pinned",
  }

  expect names_off(board) == "" and board.entries.is_empty()
}

test "a new table keeps the switches that it can, and explains the rest" {
  var board = board_of(shop_rows)
  board.dim(["recommendations", "reviews", "stock-badges"], "slow")
  _ = board.take_entries()
  board.adopt(table_of("""
    basket,required,,stock-badges,,
    recommendations,optional,30,,25,
    reviews,required,,,25,
    stock-badges,optional,20,,,20
    gift-wrap,optional,1,,,
    upsell,optional,1,recommendations,,
    """))
  expect names_off(board) == "recommendations upsell"
  expect told(edit board) == [
    "reviews on: the table now requires it",
    "stock-badges on: a required feature now needs it",
    "gift-wrap on: it's new in the table",
    "upsell off: it can't be on without recommendations",
    "bundles removed: it has left the table",
  ]
}

test "a saved board reads back, unless it has been edited to break a rule" {
  board = board_of(shop_rows)
  saved = json.encode(board)
  expect json.decode<Board>(saved) == board
  for name in ["basket", "recommendations"] {
    expect json.try_decode<Board>(saved.replace("\"{name}\":true", "\"{name}\":false")) is none
  }
}

test "a pin's deadline is saved to the microsecond" (after: u32) {
  var board = board_of(shop_rows)
  board.pin("reviews", false, "", Moment.from_seconds(1_800_000_000) + 1us * after)
  expect json.decode<Board>(json.encode(board)).deadlines == board.deadlines
}

test "a trial waits for the feature's needs, and for the trial before it" {
  var board = board_of(shop_rows)
  board.dim(["recommendations", "reviews"], "slow")
  expect board.start_trial(each("bundles", "basket", "stock-badges", "nothing"), "") fails Problem {
    ..,
  }

  board.start_trial("recommendations", "")
  expect not board.can_try("bundles") and not board.can_try("reviews")

  board.pass_trial("")
  expect board.can_try("bundles") and board.can_try("reviews")
}

test "each failed trial doubles that feature's wait, and a passed one resets it" {
  var board = board_of(shop_rows)
  board.dim(["reviews", "bundles"], "slow")
  for wait in [2m, 4m, 8m] {
    board.start_trial("reviews", "")
    board.fail_trial(1m, "slow again")
    expect board.wait("reviews", 1m) == wait and board.wait("bundles", 1m) == 1m
  }

  expect told(edit board).last() == "reviews off: slow again; its wait is now 480s"
  board.start_trial("reviews", "")
  board.pass_trial("")
  expect board.wait("reviews", 1m) == 1m and names_off(board) == "bundles"
}

test "a trial that's cut short by something else doesn't lengthen the wait" {
  var board = board_of(shop_rows)
  board.dim(["bundles"], "slow")
  board.start_trial("bundles", "")
  board.adopt(table_of(shop_rows))
  expect board.trial == "bundles"

  if each(true, false) {
    board.dim(["recommendations"], "slow")
  } else {
    board.adopt(table_of(shop_rows + "\nnew,optional,1,bundles,,"))
  }

  expect board.trial is none and not board.is_on("bundles") and board.waits.is_empty()
}

test "a pin holds a switch against the dimmer, until it's taken out" {
  var board = board_of(shop_rows)
  board.pin("bundles", true, "")
  board.pin("reviews", false, "")
  expect board.dim([each("bundles", "recommendations")], "slow") fails Problem { .. }
  expect not board.can_try("reviews")

  board.unpin("reviews", "")
  expect names_off(board) == "reviews" and board.can_try("reviews")
  expect board.unpin("reviews", "") fails Problem { message: "reviews isn't pinned" }
}

test "pinning a feature off takes along what needs it, unless that's pinned on" {
  var board = board_of(shop_rows)
  board.pin("bundles", true, "")
  expect board.pin("recommendations", false, "") fails Problem { .. }

  board.unpin("bundles", "")
  board.pin("recommendations", true, "")
  _ = board.take_entries()
  board.pin("recommendations", false, "asked")
  expect told(edit board) == [
    "recommendations off: asked",
    "bundles off: it can't be on without recommendations",
    "recommendations pinned: asked",
  ]
}

test "a feature can't be pinned on while its need is off or on trial" {
  var board = board_of(shop_rows)
  board.dim(["recommendations"], "slow")
  expect board.pin("bundles", true, "") fails Problem { .. }
  board.start_trial("recommendations", "")
  expect board.pin("bundles", true, "") fails Problem { .. }

  board.pin("recommendations", true, "")
  board.pin("bundles", true, "")
  expect board.trial is none and names_off(board) == ""
}

const noon = Moment.from_seconds(1_800_014_400)

test "a pin is lifted from the moment that its time is up, and one with no time never is" {
  var board = board_of(shop_rows)
  board.pin("reviews", false, "", noon)
  board.pin("bundles", true, "", noon + 1h)
  board.pin("stock-badges", false, "")
  _ = board.take_entries()
  expect not board.end_pins(noon - 1us)
  expect board.end_pins(noon) and told(edit board) == ["reviews unpinned: its pin has run out"]
  expect board.end_pins(noon + 1_000_000h) and board.pinned.keys() == ["stock-badges"]
  expect names_off(board) == "reviews stock-badges"
}

test "a pin's time doesn't outlast it" {
  var board = board_of(shop_rows)
  board.pin("reviews", each(true, false), "", noon)
  if each(true, false) { board.unpin("reviews", "") }
  board.pin("reviews", each(true, false), "", each(none, some(noon + 1h)))
  expect not board.end_pins(noon)
}

test "a feature that was off or on trial goes off as its pin runs out, with the wait that it had" {
  var board = board_of(shop_rows)
  board.dim(["recommendations"], "slow")
  board.start_trial("recommendations", "")
  board.fail_trial(1m, "")
  if each(true, false) { board.start_trial("recommendations", "") }
  board.pin("recommendations", true, "", noon)
  board.start_trial("bundles", "")
  if each(true, false) { board.pass_trial("") }
  _ = board.take_entries()

  expect board.end_pins(noon) and not board.end_pins(noon)
  expect told(edit board) == [
    "recommendations unpinned: its pin has run out",
    "recommendations off: its pin has run out, and it hasn't passed a trial",
    "bundles off: it can't be on without recommendations",
  ]

  expect board.can_try("recommendations")
  expect board.wait("recommendations", 1m) == 2m and board.wait("bundles", 1m) == 1m
}

// What a person does to a feature between two timed pins on.
table Between  | is_left_on: Bool {
  nothing      | false
  pin_off      | false
  pin_for_good | true
  unpin        | true
}

test "a renewed pin ends as the first would have, and any other goes by the switch that it found" {
  var board = board_of(shop_rows)
  (was_dimmed, between) = (each(true, false), each(Between.all))
  if was_dimmed { board.dim(["reviews"], "slow") }
  board.pin("reviews", true, "", noon)
  match between {
    :nothing => {}
    :pin_off => board.pin("reviews", false, "", noon)
    :pin_for_good => board.pin("reviews", true, "")
    :unpin => board.unpin("reviews", "")
  }

  board.pin("reviews", true, "", noon + 1h)
  expect not board.end_pins(noon) and board.end_pins(noon + 1h)
  expect board.is_on("reviews") == (between.is_left_on or (between is :nothing and not was_dimmed))
}

// Returns a board where a was dimmed and is pinned on until noon. c needs b, which needs a.
fn board_with_promotion() -> Board {
  var board = board_of(chain_rows)
  board.dim(["a"], "slow")
  board.pin("a", true, "", noon)
  _ = board.take_entries()
  board
}

const chain_rows = "a,optional,1,,,\nb,optional,1,a,,\nc,optional,1,b,,\nheld,optional,1,,,"

test "pins that run out together hold nothing on for each other" {
  var board = board_with_promotion()
  board.pin("b", true, "", noon + 1s)
  expect board.end_pins(noon + 1s) and names_off(board) == "a b c" and board.pinned.is_empty()
}

test "a pin is lifted on time even if another pin needs its feature, which goes off after that" {
  var board = board_with_promotion()
  board.start_trial("b", "")
  board.pass_trial("")
  board.pin("c", true, "", noon + 1h)
  _ = board.take_entries()
  expect board.end_pins(noon) and not board.end_pins(noon) and names_off(board) == ""
  expect told(edit board) == [
    "a unpinned: its pin has run out",
    "a kept: it hasn't passed a trial, but can't go off yet, since a pinned or required feature "
      + "needs it",
  ]

  board.adopt(table_of(chain_rows + "\nnew,optional,1,,,"))
  if each(true, false) { board.unpin("c", "") }
  expect board.end_pins(noon + 1h) and names_off(board) == "a b c"
}

test "an untried feature that has left the table returns off" {
  var board = board_with_promotion()
  board.pin("b", true, "")
  expect board.end_pins(noon)
  board.adopt(table_of("b,optional,1,,,"))
  board.adopt(table_of("a,optional,1,,,\nb,optional,1,,,"))
  expect names_off(board) == "a"
}

test "a feature that a table now requires or needs is left on, even if that table is waiting" {
  var board = board_with_promotion()
  board.pin("held", false, "")
  required = each("a", "c")
  var rows = chain_rows.replace("{required},optional", "{required},required")
  if each(true, false) { rows = rows.replace("held,optional,1,,,", "") }
  board.adopt(table_of(rows)) catch _ {}
  expect board.end_pins(noon) and board.is_on("a") and not board.pinned.has("a")
  expect told(edit board).last()
    == "a kept: it hasn't passed a trial, but the table now requires it, or something that needs it"

  board.adopt(table_of(chain_rows))
  expect not board.end_pins(noon) and board.is_on("a")
}

test "a required or unknown feature can't be pinned" {
  var board = board_of(shop_rows)
  expect board.pin(each("basket", "nothing"), each(true, false), "") fails Problem { .. }
}

test "a table that would remove or move a pinned switch is refused" {
  var board = board_of("a,optional,1,,,\nb,optional,1,,,")
  board.pin("a", false, "")
  board.pin("b", true, "")
  rows =
    each("b,optional,1,,,", "a,required,,,,\nb,optional,1,,,", "a,optional,1,,,\nb,optional,1,a,,")
  expect board.adopt(table_of(rows)) fails Problem { .. }
}

test "a pin leaves another feature's trial alone, unless it takes away a need" {
  var board = board_of(shop_rows)
  board.dim(["bundles", "reviews"], "slow")
  board.start_trial("bundles", "")
  board.pin(each("reviews", "stock-badges", "recommendations"), true, "")
  board.pin("stock-badges", false, "")
  expect board.trial == "bundles"

  board.pin("recommendations", false, "")
  expect board.trial is none and not board.is_on("bundles")
}

test "an edit restores what a required feature needs, however indirectly, and nothing else" {
  rows = "a,optional,1,b,,\nb,optional,1,,,\nc,optional,1,b,,\n"
  var board = board_of(rows)
  board.dim(["b"], "slow")
  board.adopt(table_of(rows + "extra,optional,1,a,,"))
  expect names_off(board) == "a b c extra"

  board.adopt(table_of(rows + "extra,required,,a,,"))
  expect names_off(board) == "c"
}

test "a lengthened wait outlasts pins, edits, dimmings and other features' trials" {
  var board = board_of(shop_rows)
  board.dim(["reviews", "bundles"], "slow")
  board.start_trial("reviews", "")
  board.fail_trial(1m, "")

  board.start_trial("bundles", "")
  if each(true, false) { board.pass_trial("") } else { board.fail_trial(1m, "") }
  board.pin("reviews", each(true, false), "")
  board.unpin("reviews", "")
  board.adopt(table_of(shop_rows.replace("reviews,optional", "reviews,required")))
  board.adopt(table_of(shop_rows))
  board.dim(["reviews"], "slow")
  expect board.wait("reviews", 1m) == 2m

  board.adopt(table_of("basket,required,,,40,80"))
  board.adopt(table_of(shop_rows))
  expect board.wait("reviews", 1m) == 2m
}

test "a feature that left while off or on trial returns off, unless something required needs it" {
  var board = board_of("a,optional,1,,,\nb,optional,1,,,\nc,optional,1,,,\nd,optional,1,,,")
  board.dim(["a", "b", "c"], "slow")
  board.start_trial(each("a", "b", "c"), "")
  board.adopt(table_of(""))
  _ = board.take_entries()
  board.adopt(table_of("a,optional,1,,,\nb,required,,c,,\nc,optional,1,,,\nd,optional,1,,,"))
  expect told(edit board) == [
    "a off: it's back in the table, and was off or on trial when it left",
    "b on: the table now requires it",
    "c on: a required feature now needs it",
    "d on: it's new in the table",
  ]
}

test "an edit that makes a trial's feature essential keeps it on, and the journal says so" {
  var board = board_of("a,optional,1,,,\nb,optional,1,,,")
  board.dim(["a"], "slow")
  board.start_trial("a", "")
  _ = board.take_entries()
  board.adopt(table_of(each("a,required,,,,\nb,optional,1,,,", "a,optional,1,,,\nb,required,,a,,")))
  expect board.trial is none and names_off(board) == ""
  expect told(edit board) == [
    "a kept: its trial is called off, since the table now requires it, or something that needs it",
  ]
}

// Returns a board on which every later table has to wait, since it leaves out the pinned row.
fn board_with_pin(rows: Str) -> Board {
  var board = board_of(rows + "\nheld,optional,1,,,")
  board.pin("held", false, "")
  board
}

test "a waiting table restores what it requires, with the needs of both tables" {
  var board = board_with_pin("a,optional,1,b,,\nb,optional,1,,,\nc,optional,1,,,\nd,optional,1,,,")
  board.dim(["b", "c", "d"], "slow")
  _ = board.take_entries()
  expect board.adopt(
    table_of("a,optional,1,c,,\nc,optional,1,,,\nnew,required,,a,,")
  ) fails Problem { .. }

  expect names_off(board) == "d held" and not board.switches.has("new")
  expect told(edit board) == ["a", "b", "c"].map(name => {
    "{name} on: a required feature now needs it, though the rest of the edit has to wait"
  })

  expect board.dim([each("a", "b", "c")], "slow") fails Problem { .. }
}

test "a feature that would need a pinned one waits with the rest, and isn't tried" {
  var board = board_with_pin("a,optional,1,,,\nb,optional,1,,,")
  board.dim(["a", "b"], "slow")
  table = table_of("a,required,,held b,,\nb,optional,1,,,\nheld,optional,1,,,")
  expect board.adopt(table) fails Problem { .. }
  expect names_off(board) == "a held" and not board.can_try("a")

  board.unpin("held", "")
  board.adopt(table)
  expect names_off(board) == ""
}

test "a waiting table ends a trial only if it requires that feature" {
  var board = board_with_pin("a,optional,1,,,\nb,optional,1,a,,\nc,optional,1,,,")
  board.dim(["a"], "slow")
  board.start_trial("a", "")
  expect board.adopt(table_of("c,required,,,,")) fails Problem { .. }
  expect board.trial == "a"

  expect board.adopt(table_of(each("a,required,,,,", "b,required,,,,"))) fails Problem { .. }
  expect board.trial is none and board.is_on("a")
  expect told(edit board).last() == "a kept: {reasons.trial_kept}"
}

// ## Whole histories
// A person edits the table and pins, while the dimmer dims and tries features.

type Subject = a | b | c
type Polls = Int where 1 <= it <= 3

type Happening =
  | toggle_row(Subject)
  | toggle_required(Subject)
  | toggle_need(Subject, Subject)
  | pin(Subject, Bool)
  | pin_for(Subject, Bool, Polls)
  | unpin(Subject)
  | dim(Subject)
  | start_trial(Subject)
  | end_trial(Bool)

// Each inner list happens between two polls.
type History = List<List<Happening>>

// The board, and features.csv as the person has it and as the dimmer last read it.
type Desk {
  board: Board,
  draft: Features,
  deleted: Set<Text> = Set(),
  latest: Features,
  now: Moment = noon,
}

fn Desk.new() -> Desk {
  rows = "a,optional,1,,,\nb,optional,1,a,,\nc,optional,1,,,"
  Desk { board: board_of(rows), draft: table_of(rows), latest: table_of(rows) }
}

// The board may refuse any of these.
fn Desk.act(edit self, happening: Happening) {
  match happening {
    :toggle_row(row) => if not @deleted.swap_remove(row.name) { @deleted.add(row.name) }
    :toggle_required(row) => @draft[row.name].is_required = not @draft[row.name].is_required
    :toggle_need(row, need) => {
      edit needs = @draft[row.name].needs
      if needs.find(need.name) is some(at) { needs.remove(at) } else { needs.push(need.name) }
    }
    :pin(subject, is_on) => @board.pin(subject.name, is_on, "")
    :pin_for(subject, is_on, polls) => @board.pin(subject.name, is_on, "", @now + 5s * polls)
    :unpin(subject) => @board.unpin(subject.name, "")
    :dim(subject) => @board.dim([subject.name], "")
    :start_trial(subject) => @board.start_trial(subject.name, "")
    :end_trial(has_passed) => if @board.trial is not none {
      if has_passed { @board.pass_trial("") } else { @board.fail_trial(1m, "") }
    }
  } catch _ {}
}

// Offers the board the latest table that had no mistake, as each poll does.
fn Desk.poll(edit self) {
  rows = @draft.keys().filter(name => not @deleted.has(name)).map(name => {
    kind = if @draft[name].is_required { "required" } else { "optional" }
    needs = @draft[name].needs.filter(need => not @deleted.has(need))
    "{name},{kind},1,{needs.join(" ")},,"
  })

  @latest = table_of(rows.join("\n")) catch _ { @latest }
  @board.adopt(@latest) catch _ {}
}

fn Desk.end_pins(edit self) {
  @now += 5s
  _ = @board.end_pins(@now)
}

// Returns these features, and all that they need by any of the tables.
fn all_needed(names: [Text], tables: [Features]) -> Set<Text> {
  var found = Set.of(names)
  for _ in Subject.all {
    for table in tables {
      for name, feature in table {
        if found.has(name) { found.extend(feature.needs) }
      }
    }
  }

  found
}

fn Desk.required(self) -> Set<Text> {
  all_needed(@latest.keys().filter(name => @latest[name].is_required), [@latest])
}

test "what the latest table requires never goes off, and only a pin keeps it off" (
  history: History,
) {
  var desk = Desk()
  for happenings in history {
    for happening in happenings {
      before = copy desk.board
      desk.act(happening)
      expect desk.required().all(name => desk.board.is_on(name) or not before.is_on(name))
    }

    before = copy desk.board
    desk.poll()
    desk.end_pins()
    expect desk.required().all(name => desk.board.is_on(name) or not before.is_on(name))

    desk.poll()  // The dimmer goes round again once it has lifted a pin.
    board = desk.board
    for name in desk.required() {
      if board.switches.get(name) == false {
        expect not before.is_on(name)
        expect all_needed([name], [desk.latest, board.features])
          .any(need => board.pinned.has(need) and not board.is_on(need))
      }
    }
  }
}

test "a feature returns as it left, with its wait, and one that was on trial returns off" (
  history: History,
) {
  var desk = Desk(), last_with = Map<Text, Board>()  // The last board that had each feature.
  for happenings in history {
    desk.end_pins()
    for happening in happenings { desk.act(happening) }
    before = copy desk.board
    for name, _ in before.features { last_with[name] = before }

    desk.poll()
    board = desk.board
    for name, feature in board.features {
      if before.features.has(name) { continue }
      left = last_with[name]
      may_be_on = left.is_on(name)
        and left.trial != name
        and not left.untried.has(name)
        and feature.needs.all(need => board.is_on(need))
      expect board.is_on(name) == (may_be_on or desk.required().has(name))
      expect board.wait(name, 1m) == left.wait(name, 1m)
    }
  }
}

// What a person expects of their pins, worked out from the switches that they saw as they pinned.
type Diary { pins: Map<Text, Moment?> = Map(), going_back_off: Set<Text> = Set() }

fn Diary.note(edit self, happening: Happening, before: Board, now: Moment) {
  match happening {
    :pin(subject, _) => {
      @pins[subject.name] = none
      @going_back_off.swap_remove(subject.name)
    }
    :pin_for(subject, _, polls) => {
      @pins[subject.name] = now + 5s * polls
      if not before.is_on(subject.name) or before.trial == subject.name {
        @going_back_off.add(subject.name)
      }
    }
    :unpin(subject) => {
      @pins.swap_remove(subject.name)
      @going_back_off.swap_remove(subject.name)
    }
    else => {}
  }
}

// Returns the features that should be on once the pins that are over have gone.
fn Diary.end_pins(edit self, desk: Desk) -> Set<Text> {
  @pins.retain((_, end) => end is not some(time) or desk.now < time)
  board = desk.board
  (table, on) = (board.features, board.features.keys().filter(name => board.is_on(name)))
  required = all_needed(on.filter(name => table[name].is_required), [table]).union(desk.required())
  held = all_needed(on.filter(name => required.has(name) or @pins.has(name)), [table])
  @going_back_off.retain(name => board.is_on(name) and (@pins.has(name) or not required.has(name)))
  going = @going_back_off.difference(held)
  Set.of(on.filter(name => not all_needed([name], [table]).has_any(going)))
}

test "each pin lasts just its time, and then takes off only what it spared a trial" (
  history: History,
) {
  var desk = Desk(), diary = Diary {}
  desk.board.dim(["a"], "slow")
  for happenings in history + [[], [], []] {
    for happening in happenings {
      before = copy desk.board
      desk.act(happening)
      if desk.board.entries.size > before.entries.size { diary.note(happening, before, desk.now) }
      diary.going_back_off.retain(name => desk.board.is_on(name))
    }

    desk.poll()
    before = copy desk
    desk.end_pins()
    on = diary.end_pins(Desk { ..before, now: desk.now })
    diary.going_back_off.retain(name => on.has(name))

    board = desk.board
    expect board.pinned == Set.of(diary.pins.keys()) and board.waits == before.board.waits
    expect board.switches.all((name, is_on) => is_on == on.has(name))
    expect json.decode<Board>(json.encode(board)) == Board { ..board, entries: [] }
  }
}
