import ./helpers { board_of, names_off, shop_rows, table_of, told }

test "a feature goes off with all that needs it, and each gets its own reason" {
  var board = board_of("c,optional,1,b,,\nb,optional,1,a,,\na,optional,1,,,\nd,optional,1,,,")
  board.dim(["a"], "slow")
  expect names_off(board) == "c b a"
  expect told(edit board)
    == ["c off: it can't be on without b", "b off: it can't be on without a", "a off: slow"]
}

test "neither a required feature nor what it needs can be switched off" {
  var board = board_of("pay,required,,fraud,,\nfraud,optional,1,,,")
  expect board.dim([each("pay", "fraud")], "slow") fails Problem { message: "pay has to stay on" }
  expect names_off(board) == "" and board.entries.is_empty()
}

test "a new table keeps the switches that it can, and explains the rest" {
  var board = board_of(shop_rows)
  board.dim(["recommendations", "reviews", "stock-badges"], "slow")
  _ = board.take_entries()
  board.adopt(table_of("""
    basket,required,,stock-badges,,
    recommendations,optional,30,,25,
    reviews,required,,,25,
    stock-badges,optional,20,,,20
    gift-wrap,optional,1,,,
    upsell,optional,1,recommendations,,
    """))
  expect names_off(board) == "recommendations upsell"
  expect told(edit board) == [
    "reviews on: the table now requires it",
    "stock-badges on: a required feature now needs it",
    "gift-wrap on: it's new in the table",
    "upsell off: it can't be on without recommendations",
    "bundles removed: it has left the table",
  ]
}

test "a saved board reads back, unless it has been edited to break a rule" {
  board = board_of(shop_rows)
  saved = json.encode(board)
  expect json.decode<Board>(saved) == board
  for name in ["basket", "recommendations"] {
    expect json.try_decode<Board>(saved.replace("\"{name}\":true", "\"{name}\":false")) is none
  }
}
