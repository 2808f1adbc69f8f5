// What the board tells the journal. reasons.stet has the board's own wording.

pub data Entry { subject: Text, event: Event, reason: Text }
pub type Event = on | off | removed | kept | pinned | unpinned

// Returns an entry for each switch that differs.
pub fn explain(
  before: Map<Text, Bool>,
  after: Map<Text, Bool>,
  reason: fn(Str) -> Text,
) -> List<Entry> {
  claim every name: Text {
    after.get(name) == before.get(name) or is_explained(result, name, after.get(name))
  }

  claim every entry in result { is_true(entry, before, after) }

  var entries = List<Entry>()
  for name, is_on in after {
    invariant every done, position in after {
      _rest.has(done) or before.get(done) == position or is_explained(entries, done, position)
    }

    if before.get(name) != is_on {
      entries.push(Entry {
        subject: name,
        event: if is_on { :on } else { :off },
        reason: reason(name),
      })
    }
  }

  for name, _ in before {
    invariant every done, position in after {
      before.get(done) == position or is_explained(entries, done, position)
    }

    invariant every done, _ in before {
      _rest.has(done) or after.has(done) or is_explained(entries, done, none)
    }

    if not after.has(name) {
      entries.push(Entry { subject: name, event: :removed, reason: reason(name) })
    }
  }

  entries
}

pub spec fn added(before: [Entry], after: [Entry]) -> [Entry] {
  after[min(before.size, after.size)..]
}

pub spec fn is_true(entry: Entry, before: Map<Text, Bool>, after: Map<Text, Bool>) -> Bool {
  (was, position) = (before.get(entry.subject), after.get(entry.subject))
  match entry.event {
    :on => position == true and was != true
    :off => position == false and was != false
    :removed => position is none and was is not none
    :kept | :pinned | :unpinned => true
  }
}

pub spec fn is_explained(entries: [Entry], name: Str, position: Bool?) -> Bool {
  event: Event = match position {
    some(true) => :on
    some(false) => :off
    none => :removed
  }

  any entry in entries { entry.subject == name and entry.event == event }
}

pub spec fn is_unpinning(entries: [Entry], name: Str) -> Bool {
  any entry in entries { entry.subject == name and entry.event is :unpinned }
}
