import ./board { Board }
import ./config { Service }
import ./features { Features }
import ./gauge { Finding }
import ./health { Replica }
import ./histogram { Counts }
import ./probe { Answer, ReplicaId }

pub const header = "feature,kind,value,needs,load:catalog,load:stock\n"

pub const shop_rows = """
  basket,required,,,40,80
  recommendations,optional,30,,25,
  bundles,optional,10,recommendations,10,
  reviews,optional,5,,25,
  stock-badges,optional,20,,,20
  """

// Each is the shop's table, with one replacement.
pub table Edit  | was: Str                    | now: Str {
  undo          | "basket"                    | "basket"
  revalue       | "optional,10"               | "optional,99"
  remove        | "reviews,optional,5,,25,\n" | ""
  add_load      | "5,,25,"                    | "5,,25,50"
  need_bundles  | "5,,25,"                    | "5,bundles,25,"
  need_badges   | "5,,25,"                    | "5,stock-badges,25,"
  make_required | "bundles,optional"          | "bundles,required"
}

pub fn Edit.rows(self) -> Text { shop_rows.replace(@was, @now) }

pub fn table_of(rows: Str) -> Features { features.parse(header + rows) }

// Returns a board on which everything is on, with no entries.
pub fn board_of(rows: Str) -> Board {
  var board = Board.new()
  board.adopt(table_of(rows))
  _ = board.take_entries()
  board
}

pub fn names_off(board: Board) -> Text {
  board.features.keys().filter(name => not board.is_on(name)).join(" ")
}

pub fn told(edit board: Board) -> List<Text> {
  board.take_entries().map(entry => "{entry.subject} {entry.event.name}: {entry.reason}")
}

pub fn service_named(name: Str) -> Service {
  Service { name, url: some("http://service/metrics"), metric: "seconds", slow_seconds: 0.25 }
}

pub fn replica_named(name: Str, finding: Finding?) -> Replica {
  Replica { id: ReplicaId { service: "catalog", name, address: "http://{name}/" }, finding }
}

pub fn tally_of(total: Int, slow: Int) -> Counts { Counts { total: F64(total), slow: F64(slow) } }

// Returns the answer for a page whose histogram has just one series, with these counts.
pub fn one_series(counts: Counts) -> Answer { :counted(Map.of_pairs([("", counts)])) }

pub const no_histogram = Answer.absent("it has no histogram named seconds")

pub fn at_second(second: Int) -> MonotonicTime { MonotonicTime.distant_past() + 1s * second }
