// Reads response time counts from a page of metrics in Prometheus's text format.
import ./problem { Problem }

// These are floats as they are on the page, where a large count may be written as 1.2e+07.
pub data Counts { total: F64 = 0.0, slow: F64 = 0.0 }

// The counts of each of a histogram's series, by its labels.
pub type Series = Map<Text, Counts>

const max_count = 18_446_744_073_709_551_615.0  // A counter has 64 bits.
const name_chars = ascii_set_where(c => c is 'a'..='z' | 'A'..='Z' | '0'..='9' | '_' | ':')

pub fn Counts.add(edit self, more: Counts) {
  @total += more.total
  @slow += more.slow
}

pub fn sum(series: Series) -> Counts {
  var all = Counts {}
  for _, counts in series { all.add(counts) }
  all
}

// Returns how many responses there have been, and how many took longer than `slow_seconds`, in each
// of the histogram's series. Returns none for a page of metrics that has no such histogram.
pub fn read(page: Str, metric: Str, slow_seconds: F64) -> Series? {
  if not page.is_empty() and not page.ends_with("\n") {
    fail Problem { message: "its page isn't metrics, or was cut short" }
  }

  prefix = "{metric}_bucket"
  var series = Series(), with_total = 0, with_bound = 0, has_buckets = false
  for line in page.lines() {
    rest = line.trim().strip_prefix(prefix) else continue
    labels = rest.trim_start().strip_prefix("\{") else continue
    bucket = read_bucket(labels) else fail Problem { message: "a line of {prefix} is malformed" }
    has_buckets = true

    // The slow responses are all of them, less those within the bound.
    if bucket.bound == F64.infinity() {
      edit counts = series.get_or_insert(bucket.series, Counts {})
      counts.add(Counts { total: bucket.count, slow: bucket.count })
      with_total += 1
    } else if bucket.bound == slow_seconds {
      series.get_or_insert(bucket.series, Counts {}).slow -= bucket.count
      with_bound += 1
    }
  }

  if not has_buckets {
    if page.lines().all(line => is_metrics(line.trim())) { return none }
    fail Problem { message: "its page isn't metrics" }
  }

  if with_total == 0 or with_total != with_bound {
    fail Problem {
      message: "{metric} has to have buckets at {slow_seconds} and +Inf in each series",
    }
  }

  if sum(series).slow < 0.0 {
    fail Problem { message: "the buckets of {metric} aren't cumulative" }
  }

  series
}

// Returns whether a line is blank, a comment, or a name with any labels, a value and perhaps a
// time.
fn is_metrics(line: Str) -> Bool {
  if line.is_empty() or line.starts_with("#") { return true }
  name_size = line.bytes.skip(0, name_chars)
  if name_size == 0 or line[0].is_digit() { return false }

  var rest = line[name_size..].trim_start()
  if rest.starts_with("\{") { rest = rest.cut_last('}').1 else return false }

  numbers = rest.cut('#').0.words().list()
  1 <= numbers.size <= 2
    and numbers.all(number => number is "NaN" | "+Inf" | "-Inf" or number.to_float() is not none)
}

data Bucket { series: Text, bound: F64, count: F64 }

// Reads what follows the opening brace, such as `route="/a",le="0.25"} 17`.
fn read_bucket(text: Str) -> Bucket? {
  var rest = text.trim_start(), bound: F64? = none, labels = List<Text>()
  while not rest.starts_with("}") {
    (name, after_name) = rest.cut('=')
    (value, after_value) = try cut_quoted((try after_name).trim_start())
    if name.trim() == "le" {
      bound = if value == "+Inf" { F64.infinity() } else { try value.to_float() }
    } else {
      labels.push("{name.trim()}=\"{value}\"")
    }

    rest = after_value.trim_start().trim_prefix(",").trim_start()
  }

  count = try (try rest.trim_prefix("}").words().first()).to_float()
  if not 0.0 <= count <= max_count { return none }
  Bucket { series: labels.sorted().join(","), bound: try bound, count }
}

// Returns what's between the quotes that `text` begins with, still escaped, and what follows them.
fn cut_quoted(text: Str) -> (Str, Str)? {
  inside = try text.strip_prefix("\"")
  var is_escaped = false
  for at, byte in inside.bytes {
    if byte == '"' and not is_escaped { return (inside[..at], inside[at + 1..]) }
    is_escaped = byte == '\\' and not is_escaped
  }

  none
}
