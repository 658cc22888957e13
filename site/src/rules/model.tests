// A slow, plain model of the rules, for the tests to compare with. It's written from the README and
// from "How it works", and calls none of the rules' code, so that a slip there can't change it too.
import ./order { Heading, Order, Pace }
import ./score { Balance, Score }
import ./sea { Cell, Sea, Weather }

data Move { east: Int, south: Int, miles: Int, hours: Int }

// Headings go clockwise from north, and every other one is a knight's move.
fn move_for(order: Order) -> Move {
  :steam(heading, pace) = order else return Move { east: 0, south: 0, miles: 0, hours: 3 }
  angle = (22.5 * F64(Int(heading))).to_radians()
  length = F64(1 + Int(heading) % 2)
  (east, south) = (nearest(length * angle.sin()), nearest(-length * angle.cos()))
  miles = 60.0 * F64(east).hypot(F64(south))
  knots = match pace {
    :slow => 10.0
    :cruise => 15.0
    :full => 20.0
  }

  Move { east, south, miles: nearest(miles), hours: nearest(miles / knots) }
}

fn nearest(number: F64) -> Int { number.round().to_int() else panic("not a number") }

// The cells that the ship is in, or on the edge of, at any quarter of hour `step`.
fn cells_touched(from: Cell, move: Move, step: Int) -> List<Cell> {
  var cells = List<Cell>()
  for quarter in 4 * step..=4 * step + 4 {
    part = F64(quarter) / F64(4 * move.hours)
    (x, y) = (F64(move.east) * part, F64(move.south) * part)
    for row in nearest((y - 0.5).ceil())..=nearest((y + 0.5).floor()) {
      for column in nearest((x - 0.5).ceil())..=nearest((x + 0.5).floor()) {
        cells.push(Cell { x: from.x + column, y: from.y + row })
      }
    }
  }

  cells
}

// The timings that count: the one that's showing, and then the rest from the forecast's outward.
fn timings(sea: Sea) -> List<Int> {
  var all: List<Int> = [sea.hours_late]
  if sea.forecast.margin > 0 { all.push(0) }
  for off in 1..=sea.forecast.margin { all.append([-off, off]) }
  all
}

// A storm that's late brings the weather that was forecast for that many hours before.
fn weather_if(sea: Sea, hours_late: Int, cell: Cell, hour: Int) -> Weather {
  sea.forecast.weather[540 * (18 + hour - hours_late) + 30 * cell.y + cell.x]
}

// The weather in a cell, or none if a ship may not be there at that hour.
fn open_water(sea: Sea, cell: Cell, hour: Int) -> Weather? {
  if not (0 <= cell.x < 30 and 0 <= cell.y < 18 and 0 <= hour < 168) { return none }
  if sea.land[30 * cell.y + cell.x] { return none }
  if timings(sea).any(it => weather_if(sea, it, cell, hour).waves > sea.limit) { return none }
  weather_if(sea, sea.hours_late, cell, hour)
}

// The first hour at which a leg is over the limit, and the timing that the reason should name. The
// leg has to be clear of land, and inside the chart and the week.
pub fn first_breach(sea: Sea, from: Cell, hour: Int, order: Order) -> (Int, Int)? {
  move = move_for(order)
  for step in 0..move.hours {
    cells = cells_touched(from, move, step)
    for hours_late in timings(sea) {
      if cells.any(cell => weather_if(sea, hours_late, cell, hour + step).waves > sea.limit) {
        return (hour + step, hours_late)
      }
    }
  }

  none
}

// The weather that counts for each hour of a leg, or none if the leg isn't allowed.
pub fn hourly_weather(sea: Sea, from: Cell, hour: Int, order: Order) -> List<Weather>? {
  move = move_for(order)
  var hourly = List<Weather>()
  for step in 0..move.hours {
    var met = List<Weather>()
    for cell in cells_touched(from, move, step).sorted_by(cell => (cell.y, cell.x)) {
      met.push(try open_water(sea, cell, hour + step))
    }

    hourly.push(met.sorted_by(weather => -Int(weather.waves))[0])
  }

  hourly
}

// At 10 knots in flat water, the engine burns 450 kg an hour, and the generators 350.
fn kilograms(move: Move, weather: Weather) -> Int {
  if move.miles == 0 { return 350 }
  engine = 450 * move.miles.pow(3) / (10 * move.hours).pow(3)
  head_wind = -(move.east * weather.wind_east + move.south * weather.wind_south) * 60 / move.miles
  350 + engine * max(100 + 2 * Int(weather.waves).pow(2) / 100 + head_wind, 75) / 100
}

// What a leg costs, or none if it isn't allowed.
pub fn leg_score(sea: Sea, from: Cell, hour: Int, order: Order) -> Score? {
  (move, hourly) = (move_for(order), try hourly_weather(sea, from, hour, order))
  hundredths = hourly.sum(weather => max(Int(weather.waves) - 20, 0).pow(2))
  Score {
    fuel: nearest(F64(hourly.sum(weather => kilograms(move, weather))) / 100.0),
    hours: move.hours,
    roughness: nearest(F64(hundredths) / 10.0),
  }
}

pub fn all_orders() -> List<Order> {
  Heading.all.flat_map(heading => Pace.all.map(pace => Order.steam(heading, pace))) + [:wait]
}

// The measures of every route from this cell and hour to the goal, found by trying each order.
pub fn every_score(sea: Sea, from: Cell, hour: Int = 0) -> List<Score> {
  if from == sea.goal { return [Score { fuel: 0, hours: 0, roughness: 0 }] }
  var scores = List<Score>()
  for order in all_orders() {
    (move, first) = (move_for(order), leg_score(sea, from, hour, order) else continue)
    next = Cell { x: from.x + move.east, y: from.y + move.south }
    for rest in every_score(sea, next, hour: hour + first.hours) {
      scores.push(Score {
        fuel: first.fuel + rest.fuel,
        hours: first.hours + rest.hours,
        roughness: first.roughness + rest.roughness,
      })
    }
  }

  scores
}

// The cost at a balance, and then at an even balance, which breaks a tie.
pub fn cost(balance: Balance, score: Score) -> (Int, Int) {
  (fuel, time) = (3 * score.fuel, 75 * score.hours)
  (
    balance.fuel * fuel + balance.time * time + balance.calm * score.roughness,
    fuel + time + score.roughness,
  )
}
