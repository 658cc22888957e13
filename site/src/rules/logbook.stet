// The saved routes. Only their orders are kept, so each is judged afresh on whatever sea is
// showing.
import json { Json }
import ./order { Order }
import ./score { Balance }

pub table Letter | text: Str {
  a              | "A"
  b              | "B"
  c              | "C"
  d              | "D"
  e              | "E"
  f              | "F"
  g              | "G"
  h              | "H"
}

// `balance` is where the point was, or none for a route that was plotted by hand.
pub data Entry { letter: Letter = :a, orders: List<Order>, balance: Balance? = none }

pub type Outcome = added(Letter) | already_there(Letter) | full

// No route is there twice, and no two share a letter.
pub type Logbook { pub readonly entries: List<Entry> = [] }
  // allow(slow-guard): There are only eight letters, so a longer list fails by its ninth entry.
  claim every later in 0..@entries.size {
    every earlier in 0..later {
      @entries[earlier].letter != @entries[later].letter
        and @entries[earlier].orders != @entries[later].orders
    }
  }

pub Letter is Json
pub Entry is Json
pub Logbook is Json

pub fn Logbook.new() -> Logbook { Logbook {} }

pub fn Logbook.letter_of(self, orders: [Order]) -> Letter? {
  @entries.first_where(entry => entry.orders == orders)?.letter
}

fn Logbook.is_free(self, letter: Letter) -> Bool { @entries.all(entry => entry.letter != letter) }

// The entry keeps its own letter if that's free, so one that's put back is as it was.
pub fn Logbook.add(edit self, entry: Entry) -> Outcome {
  claim match result {
    :added(letter) => @entries == old @entries + [Entry { ..entry, letter }]
    else => @entries == old @entries
  }

  // A route is turned away only if it's there already, or if every letter is taken.
  claim match result {
    :added(letter) => letter == entry.letter or not (old self).is_free(entry.letter)
    :already_there(letter) => any it in @entries {
      it.letter == letter and it.orders == entry.orders
    }
    :full => (every letter: Letter {
      any it in @entries { it.letter == letter }
    }) and every it in @entries { it.orders != entry.orders }
  }

  if @letter_of(entry.orders) is some(letter) { return :already_there(letter) }
  letter = if @is_free(entry.letter) {
    entry.letter
  } else {
    Letter.all.first_where(it => @is_free(it)) else return :full
  }

  @entries.push(Entry { ..entry, letter })
  :added(letter)
}

pub fn Logbook.remove(edit self, orders: [Order]) {
  claim @entries == (old @entries).filter(entry => entry.orders != orders)

  @entries.retain(entry => entry.orders != orders)
}
