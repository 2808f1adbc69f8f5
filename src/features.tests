const header = "feature,kind,value,needs,load:catalog\n"

fn complaint(text: Str) -> Text {
  _ = parse(text) catch e { return e.message }
  "accepted"
}

test "a table is read in any order of rows and columns, with spaces and blank rows" {
  features = parse("""
    load:stock, feature, kind, needs, value, load:catalog
    0, bundles, optional, basket  tips, 7, 3
    ,,,,,
    5, basket, required,,,
    , tips, optional,, 0, 2
    """)
  expect features.keys() == ["bundles", "basket", "tips"]
  expect features["bundles"]
    == Feature { value: 7, needs: ["basket", "tips"], loads: Map.of_pairs([("catalog", 3)]) }
  expect features["basket"] == Feature { is_required: true, loads: Map.of_pairs([("stock", 5)]) }
}

test "a mistake in the columns is refused" {
  expect complaint("") == "there's no column named feature"
  expect complaint("feature,kind,value") == "there's no column named needs"
  expect complaint("feature,kind,value,needs,catalog")
    == "the column 'catalog' is unknown; a service's is load:SERVICE"
  expect complaint(header + "a,optional,1").contains("line 2")
}

test "a mistake in a row is refused, with its line" {
  expect complaint(header + "a b,optional,1,,1") == "line 2: a feature's name has to be one word"
  expect complaint(header + "a,,1,,1") == "line 2: kind has to be required or optional"
  expect complaint(header + "a,optional,,,1") == "line 2: an optional feature has to have a value"
  expect complaint(header + "a,required,,,\na,required,,,") == "line 3: a is listed twice"
  expect complaint(header + "a,optional,1,,{each("-1", "1.5", "4294967296", "lots")}")
    == "line 2: load:catalog has to be a whole number from 0 to 4294967295"
}

test "a need that's missing or circular is refused" {
  expect complaint(header + "a,optional,1,b,1") == "a needs b, which isn't in the table"
  expect complaint(header + "a,optional,1,a,1") == "these features need each other in a circle: a"
  expect complaint(header + "a,optional,1,b,1\nb,optional,1,a,1").contains("in a circle")
}

test "no row makes the reader panic" (row: Text) { _ = complaint(header + row) }
