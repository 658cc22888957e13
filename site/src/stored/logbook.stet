// Every voyage's saved routes, as they're stored. Only their orders are kept, so each is judged
// afresh on whatever sea is showing.
import json { Json }
import ../rules/order { Order }
import ../rules/score { Balance }
import ../world/voyages { Voyage }

pub table Letter | text: Str {
  a              | "A"
  b              | "B"
  c              | "C"
  d              | "D"
  e              | "E"
  f              | "F"
  g              | "G"
  h              | "H"
}

// `balance` is where the point was, or none for a route that was plotted by hand.
pub data Entry { letter: Letter = :a, orders: List<Order>, balance: Balance? = none }

pub type Outcome = added(Letter) | already_there(Letter) | full

// No route is there twice, and no two share a letter.
pub type Logbook { pub readonly entries: List<Entry> = [] }
  // allow(slow-guard): There are only eight letters, so a longer list fails by its ninth entry.
  claim every later in 0..@entries.size {
    every earlier in 0..later {
      @entries[earlier].letter != @entries[later].letter
        and @entries[earlier].orders != @entries[later].orders
    }
  }

pub data Logbooks { by_voyage: Map<Voyage, Logbook> = Map() }

pub Letter is Json
pub Entry is Json
pub Logbook is Json
pub Logbooks is Json

pub fn Logbooks.of_voyage(self, voyage: Voyage) -> Logbook { @by_voyage.get(voyage) else Logbook() }

pub fn Logbook.new() -> Logbook { Logbook {} }

pub fn Logbook.letter_of(self, orders: [Order]) -> Letter? {
  @entries.first_where(entry => entry.orders == orders)?.letter
}

pub fn Logbook.has(self, orders: [Order]) -> Bool { @entries.any(entry => entry.orders == orders) }

fn Logbook.is_free(self, letter: Letter) -> Bool { @entries.all(entry => entry.letter != letter) }

// The entry keeps its own letter if that's free, so one that's put back is as it was.
pub fn Logbook.add(edit self, entry: Entry) -> Outcome {
  claim match result {
    :added(letter) => @entries == old @entries + [Entry { ..entry, letter }]
    else => @entries == old @entries
  }

  // A route is turned away only if it's there already, or if every letter is taken.
  claim match result {
    :added(letter) => letter == entry.letter or not (old self).is_free(entry.letter)
    :already_there(letter) => any it in @entries {
      it.letter == letter and it.orders == entry.orders
    }
    :full => (every letter: Letter {
      any it in @entries { it.letter == letter }
    }) and every it in @entries { it.orders != entry.orders }
  }

  if @letter_of(entry.orders) is some(letter) { return :already_there(letter) }
  letter = if @is_free(entry.letter) {
    entry.letter
  } else {
    Letter.all.first_where(it => @is_free(it)) else return :full
  }

  @entries.push(Entry { ..entry, letter })
  :added(letter)
}

pub fn Logbook.remove(edit self, orders: [Order]) {
  claim @entries == (old @entries).filter(entry => entry.orders != orders)

  @entries.retain(entry => entry.orders != orders)
}

// Makes the changes that turned `before` into `after`, though another tab has changed this logbook
// since. Returns the routes that there's no longer room for.
pub fn Logbook.merge(edit self, before: Logbook, after: Logbook) -> List<Entry> {
  // What the other tab saved stays under its letter, and what it removed doesn't come back.
  claim every entry in old @entries {
    if after.has(entry.orders) or not before.has(entry.orders) { @entries.has(entry) }
  }

  claim every entry in @entries {
    if before.has(entry.orders) {
      after.has(entry.orders) and (old @entries).has(entry)
    } else {
      after.has(entry.orders) or (old @entries).has(entry)
    }
  }

  // A route that this tab saved is never lost, and is left out only if every letter is taken.
  claim every entry in after.entries {
    before.has(entry.orders) or @has(entry.orders) or result.has(entry)
  }

  claim result.is_empty() or every letter: Letter { not @is_free(letter) }

  @entries.retain(entry => after.has(entry.orders) or not before.has(entry.orders))

  // Those whose letters are free go first, so that the others don't take them.
  added =
    after.entries.filter(it => not before.has(it.orders)).sorted_by(it => not @is_free(it.letter))
  var left_out = List<Entry>()
  for entry in added {
    if @add(entry) is :full { left_out.push(entry) }
  }

  left_out
}
