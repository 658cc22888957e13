// What a captain can order for one leg: a heading and a pace, or a wait.
import json { Json }
import ./sea { Cell, cell_miles }

// The three lengths that a leg can have. `hours` says how long each takes.
pub table Span | miles: Int {
  side         | 60
  diagonal     | 85
  knight       | 134
}

pub table Heading | east: Int | south: Int | span: Span {
  n               | 0         | -1         | :side
  nne             | 1         | -2         | :knight
  ne              | 1         | -1         | :diagonal
  ene             | 2         | -1         | :knight
  e               | 1         | 0          | :side
  ese             | 2         | 1          | :knight
  se              | 1         | 1          | :diagonal
  sse             | 1         | 2          | :knight
  s               | 0         | 1          | :side
  ssw             | -1        | 2          | :knight
  sw              | -1        | 1          | :diagonal
  wsw             | -2        | 1          | :knight
  w               | -1        | 0          | :side
  wnw             | -2        | -1         | :knight
  nw              | -1        | -1         | :diagonal
  nnw             | -1        | -2         | :knight
}

pub table Pace | label: Str {
  slow         | "Slow"
  cruise       | "Cruise"
  full         | "Full"
}

pub type Order = steam(Heading, Pace) | wait

pub Heading is Json
pub Pace is Json
pub Order is Json

pub const wait_hours = 3

// A leg takes whole hours, so a pace's speed differs a little from one heading to another.
table hours_for(pace: Pace, span: Span) -> Int {
  :slow   | :side     => 6
  :slow   | :diagonal => 8
  :slow   | :knight   => 13
  :cruise | :side     => 4
  :cruise | :diagonal => 6
  :cruise | :knight   => 9
  :full   | :side     => 3
  :full   | :diagonal => 4
  :full   | :knight   => 7
}

pub fn Order.hours(self) -> Int {
  match self {
    :steam(heading, pace) => hours_for(pace, heading.span)
    :wait => wait_hours
  }
}

pub fn Order.miles(self) -> Int {
  if self is :steam(heading, _) { heading.span.miles } else { 0 }
}

// How many cells the ship moves east, and how many south.
pub fn Order.east(self) -> Int {
  if self is :steam(heading, _) { heading.east } else { 0 }
}

pub fn Order.south(self) -> Int {
  if self is :steam(heading, _) { heading.south } else { 0 }
}

pub fn Order.end_from(self, from: Cell) -> Cell {
  Cell { x: from.x + @east(), y: from.y + @south() }
}

test "a span's miles are the distance between the cells that it joins" {
  for heading in Heading.all {
    distance = F64(heading.east).hypot(F64(heading.south)) * F64(cell_miles)
    expect distance.round() == F64(heading.span.miles)
  }
}
