// Chooses the cheapest features whose going would take enough load off a service.
//
// That's a knapsack problem with dependencies, so it's a search. The search tries the best bargains
// first, and on a large table it stops early with the best that it has found, less any features
// that it can do without.
import graph
import ./board { Board }
import ./config { ReliefPercent }

// Enough to try every combination of 16 features, in a small part of a second.
const max_search_steps = 5_000_000

pub data Relief {
  // The features that lean on the service. Any others that need them go too, and count in `value`.
  names: List<Text>,
  value: Int,
  load: Int,
  load_before: Int,
  is_cheapest: Bool,  // This is false if the search stopped early.
}

// A feature that's on. Its price is its value, scaled so that of two choices of equal value, the
// one with fewer features costs less.
data Item { name: Text, price: i128, load: Int }

// An item that could be switched off, and all that would go with it, itself included.
data Candidate { item: Size, going: List<u32> }

// Returns none if nothing that leans on the service may be switched off. If all that may go is less
// than `percent` of the load, all of that goes.
pub fn choose(
  board: Board,
  service: Str,
  percent: ReliefPercent,
  max_steps: Int = max_search_steps,
) -> Relief? {
  claim if result is some(chosen) {
    every name in chosen.names { board.is_on(name) and board.leans_on(name, service) }
  }

  items = items_of(board, service)
  candidates = candidates_of(board, items)
  if candidates.is_empty() { return none }

  load_before = items.sum(item => item.load)
  available = candidates.sum(candidate => items[candidate.item].load)
  wanted = min((load_before * percent).ceil_div(100), available)

  var search = Search { is_going: List.filled(items.size, false), steps_left: max_steps }
  search.extend(Space { items, candidates, outlooks: outlooks_of(items, candidates) }, 0, 0, wanted)
  best = search.best else panic("all of the candidates together are enough")

  going = trimmed(best.going, board, items, wanted).map(at => items[at])
  Relief {
    names: going.filter(item => item.load > 0).map(item => item.name),
    value: going.sum(item => Int(board.features[item.name].value)),
    load: going.sum(item => item.load),
    load_before,
    is_cheapest: search.steps_left > 0,
  }
}

// Spares features, the dearest first, for as long as the rest take off the load that's wanted.
fn trimmed(choice: [Size], board: Board, items: [Item], wanted: Int) -> List<Size> {
  dearest_first = choice.sorted_by(at => -items[at].price)
  var going = Set.of(choice.map(at => items[at].name))
  var excess = choice.sum(at => items[at].load) - wanted
  loop {
    size_before = going.size
    for at in dearest_first {
      item = items[at]
      if going.has(item.name)
          and item.load <= excess
          and not board.features[item.name].needs.any(need => going.has(need)) {
        going.swap_remove(item.name)
        excess -= item.load
      }
    }

    if going.size == size_before { return choice.filter(at => going.has(items[at].name)) }
  }
}

fn items_of(board: Board, service: Str) -> List<Item> {
  claim every item in result {
    board.is_on(item.name) and if item.load > 0 { board.leans_on(item.name, service) }
  }

  board.features.filter_map((name, feature) => {
    if not board.is_on(name) { return none }
    price = i128(feature.value) * (board.features.size + 1) + 1
    Item { name, price, load: feature.loads.get(service) else 0 }
  })
}

// Returns the candidates in order of their price for each unit of load.
fn candidates_of(board: Board, items: [Item]) -> List<Candidate> {
  var positions = Map<Text, Int>()
  for at, item in items { positions[item.name] = at }
  needs = graph.Graph.of_lists(
    items.map(item => board.features[item.name].needs.map(need => positions[need]))
  )
  dependents = needs.reversed()
  is_protected = items.map(item => board.is_protected(item.name))

  var ranked = List<(F64, Candidate)>()
  for at, item in items {
    if item.load == 0 { continue }
    going = dependents.reachable([at])
    if going.any(other => is_protected[other]) { continue }

    price = going.sum(other => items[other].price)
    load = going.sum(other => items[other].load)
    ranked.push((F64(price) / F64(load), Candidate { item: at, going }))
  }

  ranked.sort_by(((rate, _)) => rate)
  ranked.map(((_, candidate)) => candidate)
}

// The most that a candidate and those after it can offer: their load, and their best bargain.
data Outlook { load: Int, bargain: Item }

fn outlooks_of(items: [Item], candidates: [Candidate]) -> List<Outlook> {
  var outlooks = List<Outlook>()
  for candidate in reverse candidates {
    item = items[candidate.item]
    var outlook = Outlook { load: item.load, bargain: item }
    if outlooks.last() is some(later) {
      outlook.load += later.load
      if later.bargain.price * item.load < item.price * later.bargain.load {
        outlook.bargain = later.bargain
      }
    }

    outlooks.push(outlook)
  }

  outlooks.reversed()
}

// Returns the least that this much more load can cost.
fn Outlook.least_price(self, load: Int) -> i128 {
  (@bargain.price * load + @bargain.load - 1) / @bargain.load
}

data Space { items: List<Item>, candidates: List<Candidate>, outlooks: List<Outlook> }
data Choice { going: List<Size>, price: i128 }
type Search { is_going: List<Bool>, going: List<Size> = [], best: Choice? = none, steps_left: Int }

// Tries adding each candidate from `first` on to the features that are going, which cost `price`
// and fall short by `missing`.
fn Search.extend(edit self, space: Space, first: Size, price: i128, missing: Int) {
  if missing <= 0 {
    if @best is none or (@best is some(best) and price < best.price) {
      @best = Choice { going: @going, price }
    }

    return
  }

  for at in first..space.candidates.size {
    outlook = space.outlooks[at]
    if outlook.load < missing { return }
    if @best is some(best) {
      if @steps_left <= 0 or price + outlook.least_price(missing) >= best.price { return }
    }

    candidate = space.candidates[at]
    @steps_left -= candidate.going.size
    if @is_going[candidate.item] { continue }

    size_before = @going.size
    var next_price = price, still_missing = missing
    for item in candidate.going {
      if @is_going[item] { continue }
      @is_going[item] = true
      @going.push(item)
      next_price += space.items[item].price
      still_missing -= space.items[item].load
    }

    @extend(space, at + 1, next_price, still_missing)
    for item in @going.split_off(size_before) { @is_going[item] = false }
  }
}
