import ./helpers { board_of, shop_rows }

fn chosen(rows: Str, percent: ReliefPercent) -> Text {
  relief = choose(board_of(rows), "catalog", percent) else return "nothing"
  relief.names.sorted().join(" ")
}

test "only what's needed goes, and only what leans on the service" {
  expect choose(board_of(shop_rows), "catalog", 20)
    == Relief { names: ["reviews"], value: 5, load: 25, load_before: 100, is_cheapest: true }
  expect chosen(shop_rows, 26) == "bundles reviews"
  expect chosen(shop_rows, 100) == "bundles recommendations reviews"
}

test "the best bargain isn't always part of the cheapest choice" {
  expect chosen("must,required,,,71,\nsmall,optional,1,,9,\nlarge,optional,10,,20,", 20) == "large"
}

test "a feature costs as much as all that would go with it" {
  expect chosen("hub,optional,1,,50,\nprize,optional,99,hub,,\nplain,optional,9,,50,", 20)
    == "plain"
}

test "a worthless feature doesn't go unless it's needed" {
  expect chosen("free,optional,0,,1,\nlarge,optional,5,,99,", 50) == "large"
}

test "what a required feature needs never goes" {
  expect chosen("pay,required,,fraud,5,\nfraud,optional,1,,50,", 20) == "nothing"
}

test "a search that stops early still takes off enough load" {
  board = board_of(shop_rows)
  relief = choose(board, "catalog", 50, max_steps: 0) else panic("there are candidates")
  expect relief.load >= 50 and not relief.is_cheapest
}

test "many small bargains don't go along with a large feature that's enough by itself" {
  var rows = "basket,required,,,700,\nlarge,optional,300,,300,\n"
  for n in 0..30 { rows.add("small{n},optional,1,,2,\n") }
  expect chosen(rows, 20) == "large"
}

test "the search ends by itself on 16 features that are all alike, with the largest numbers" {
  var rows = ""
  for n in 0..16 { rows.add("f{n},optional,4294967295,,4294967295,\n") }
  relief = choose(board_of(rows), "catalog", 51) else panic("there are candidates")
  expect relief.names.size == 9 and relief.is_cheapest
}

type Small = Int where 0 <= it <= 9
type Standing = on | off | pinned_on
data Row { value: Small, load: Small, needs: (Small, Small), standing: Standing }

fn board_from(rows: [Row]) -> Board {
  var text = ""
  for at, row in rows {
    needs = [row.needs.0, row.needs.1].filter(need => need < at).map(need => "f{need}")
    text.add("f{at},optional,{row.value},{needs.join(" ")},{row.load},\n")
  }

  var board = board_of(text)
  for at, row in rows {
    if row.standing is :off { board.dim(["f{at}"], "") }
  }

  for at, row in rows {
    if row.standing is :pinned_on and board.is_on("f{at}") { board.pin("f{at}", true, "") }
  }

  board
}

// Returns the load, the value and the size of every set of features that the rules let go together.
fn allowed_sets(board: Board) -> List<(Int, Int, Int)> {
  on = board.features.keys().filter(name => board.is_on(name))
  var sets: List<List<Text>> = [[]]
  for name in on { sets += sets.map(set => set + [name]) }

  sets.retain(set => on.all(name => {
    if set.has(name) {
      not board.pinned.has(name)
    } else {
      not board.features[name].needs.any(need => set.has(need))
    }
  }))

  sets.map(set => (load_of(board, set), value_of(board, set), set.size))
}

fn load_of(board: Board, names: [Text]) -> Int {
  names.sum(name => Int(board.features[name].loads.get("catalog") else 0))
}

fn value_of(board: Board, names: [Text]) -> Int {
  names.sum(name => Int(board.features[name].value))
}

test "the choice is as cheap as the best of all sets" (rows: [Row; 8], percent: ReliefPercent) {
  var board = board_from(rows)
  on = board.features.keys().filter(name => board.is_on(name))
  sets = allowed_sets(board)
  most = sets.map(set => set.0).max() else panic("the empty set is allowed")
  enough = sets.filter(set => set.0 == most or set.0 * 100 >= load_of(board, on) * percent)

  relief = choose(board, "catalog", percent) else {
    expect most == 0
    return
  }

  board.dim(relief.names, "")
  gone = on.filter(name => not board.is_on(name))
  expect (relief.load, relief.value) == (load_of(board, gone), value_of(board, gone))
  expect relief.load > 0 and enough.has((relief.load, relief.value, gone.size))
  expect enough.map(set => (set.1, set.2)).min() == (relief.value, gone.size)
}

test "however early the search stops, enough goes, and nothing that could have stayed" (
  rows: [Row; 8],
  percent: ReliefPercent,
  max_steps: Small,
) {
  var board = board_from(rows)
  on = board.features.keys().filter(name => board.is_on(name))
  most = allowed_sets(board).map(set => set.0).max() else panic("the empty set is allowed")
  wanted = min((load_of(board, on) * percent).ceil_div(100), most)
  relief = choose(board, "catalog", percent, max_steps) else {
    expect most == 0
    return
  }

  board.dim(relief.names, "")
  gone = on.filter(name => not board.is_on(name))
  expect (relief.load, relief.value) == (load_of(board, gone), value_of(board, gone))
  expect relief.load >= wanted
  for name in gone {
    if board.can_try(name) { expect relief.load - load_of(board, [name]) < wanted }
  }
}
