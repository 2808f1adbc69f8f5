fn counts(lines: [Str]) -> Counts? { sum(try read(lines.join("\n") + "\n", "time", 0.25)) }

test "the series are added up, and other lines are passed over" {
  expect counts([
    `# HELP time_bucket{le="0.25"} 1`,
    `time_bucket{route="/a",le="0.1"} 50`,
    `time_bucket{route="/a",le="0.25"} 90`,
    `time_bucket{route="/a",le="+Inf"} 100 1700000000000`,
    `time_bucket { le = "2.5e-1" , route = "/b" , } 1.2e+06`,
    `time_bucket{le="+Inf",route="/b"} 1.200005e+06 # {trace="x"} 0.7`,
    `time_count{route="/a"} 100`,
    `time_bucket_size{le="+Inf"} 7`,
    `db_time_bucket{le="+Inf"} 7`,
  ]) == Counts { total: 1_200_105.0, slow: 15.0 }
}

test "a series is known by its labels, in any order" {
  page = """
    time_bucket\{a="1",b="2",le="0.25"} 3
    time_bucket\{le="+Inf", b="2", a="1"} 4

    """
  expect read(page, "time", 0.25)
    == Map.of_pairs([(`a="1",b="2"`, Counts { total: 4.0, slow: 1.0 })])
}

test "a label's value can't pass for the bound" {
  labels = `handle="+Inf",path="\",le=\"9\"} 5 é\\"`
  expect counts(["time_bucket\{le=\"0.25\",{labels}} 3", "time_bucket\{{labels},le=\"+Inf\"} 4"])
    == Counts { total: 4.0, slow: 1.0 }
}

test "a page may lack the histogram" {
  expect counts(["up 1"]) is none and read("", "time", 0.25) is none
}

test "counts that can't be trusted are refused" {
  fast = `time_bucket{le="0.25"} 9`
  all = `time_bucket{le="+Inf"} 10`
  expect counts([each(fast, all, `time_bucket{le="0.5"} 1`)]) fails Problem { .. }
  expect counts([fast, all, `time_bucket{a="b",le="+Inf"} 10`]) fails Problem { .. }
  expect counts([
    fast,
    "time_bucket\{le=\"+Inf\"} {each("8", "-1", "NaN", "+Inf", "1e300", "")}",
  ]) fails Problem { .. }
  expect read("{fast}\n{all}", "time", 0.25) fails Problem { .. }
}

test "a damaged page never gives impossible counts" (position: u8, inserted: Text) {
  page = "time_bucket\{a=\"\\\\\",le=\"0.25\"} 9\ntime_bucket\{le=\"+Inf\"} 10\n"
  at = Int(position) % page.size
  found = read(page[..at] + inserted + page[at + 1..], "time", 0.25) catch _ { none }
  if found is some(series) { expect 0.0 <= sum(series).slow <= sum(series).total }
}

type OtherLine = blank | comment(Text) | sample(label: Text?, Value, timestamp: Int?)

table Value | written: Str {
  whole     | "17"
  large     | "-1.2e+06"
  infinite  | "+Inf"
  bottom    | "-Inf"
  unknown   | "NaN"
  exemplar  | `3 # {trace="x"} 0.7`
}

table Foreign | written: Str {
  html        | "<h1>Back in</h1> 5"
  json        | `{"status": "ok"}`
  word        | "OK"
  status      | "503 1"
  sentence    | "Wait 5 minutes"
  style       | "body \{ margin: 0 }"
  unclosed    | `up{job="a" 1`
}

fn OtherLine.written(self) -> Text {
  match self {
    :blank => ""
    :comment(words) => "# {escaped(words)}"
    :sample(label, value, timestamp) => {
      labels: Text = if label is some(text) { "\{a=\"{escaped(text)}\"}" } else { "" }
      stamp: Text = if timestamp is some(time) { " {time}" } else { "" }
      "job:up_1{labels} {value.written}{stamp}"
    }
  }
}

fn escaped(text: Str) -> Text {
  text.replace(`\`, `\\`).replace(`"`, `\"`).replace("\n", `\n`)
}

test "a page only lacks the histogram if all of its lines are metrics" (
  others: List<OtherLine>,
  foreign: Foreign,
  position: u8,
) {
  var lines = others.map(line => line.written())
  expect read(lines.join("\n") + "\n", "time", 0.25) is none

  lines.insert(Int(position) % (lines.size + 1), foreign.written)
  expect read(lines.join("\n") + "\n", "time", 0.25) fails Problem { .. }
}
