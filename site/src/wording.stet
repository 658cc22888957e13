// How figures and times are written.
import ./rules/leeway { Leeway, Worst }
import ./rules/obstacle { Obstacle }
import ./rules/order { Order, Pace }
import ./rules/score { Score }
import ./rules/sea { forecast_hours }

pub const days = ["Mon", "Tue", "Wed", "Thu", "Fri", "Sat", "Sun"]

// The ship sails at the start of Monday.
pub fn day_and_time(hour: Int) -> Text {
  if hour >= forecast_hours { return "Sun 24:00" }
  "{days[hour / 24]} {(hour % 24).zero_pad(2)}:00"
}

expect day_and_time(0) == "Mon 00:00"
expect day_and_time(57) == "Wed 09:00"
expect day_and_time(168) == "Sun 24:00"

pub fn tenths(count: Int) -> Text { "{(count / 10).with_commas()}.{count % 10}" }

expect tenths(7) == "0.7"
expect tenths(12340) == "1,234.0"

// The highest of the waves that a ship meets, in meters. A plot with no legs has met none.
pub fn highest_waves(met: [Int]) -> Text { tenths(met.max() else 0) }

expect highest_waves([14, 59, 33]) == "5.9"
expect highest_waves([]) == "0.0"

// A half rounds down. The only one is a diagonal at Full, whose 85 miles are already rounded up.
pub fn knots(order: Order) -> Text {
  tenths((20 * order.miles() + order.hours() - 1) / (2 * order.hours()))
}

expect Pace.all.map(pace => knots(:steam(:e, pace))) == ["10.0", "15.0", "20.0"]
expect Pace.all.map(pace => knots(:steam(:se, pace))) == ["10.6", "14.2", "21.2"]
expect Pace.all.map(pace => knots(:steam(:nne, pace))) == ["10.3", "14.9", "19.1"]
expect knots(:wait) == "0.0"

// What a winner saves, leaving out any measure that ties.
pub fn savings(winner: Score, loser: Score) -> Text {
  var parts = List<Text>()
  if winner.fuel < loser.fuel { parts.push("{tenths(loser.fuel - winner.fuel)} t") }
  if winner.hours < loser.hours { parts.push("{loser.hours - winner.hours} h") }
  if winner.roughness < loser.roughness {
    parts.push("{tenths(loser.roughness - winner.roughness)} pts")
  }

  last = parts.pop() else panic("a winner is lower on some measure")
  if parts.is_empty() { last } else { "{parts.join(", ")} and {last}" }
}

test "savings name just the measures that the winner is lower on" {
  loser = Score { fuel: 500, hours: 90, roughness: 70 }
  expect savings(Score { fuel: 483, hours: 88, roughness: 66 }, loser) == "1.7 t, 2 h and 0.4 pts"
  expect savings(Score { fuel: 483, hours: 88, roughness: 70 }, loser) == "1.7 t and 2 h"
  expect savings(Score { fuel: 483, hours: 90, roughness: 66 }, loser) == "1.7 t and 0.4 pts"
  expect savings(Score { fuel: 500, hours: 88, roughness: 66 }, loser) == "2 h and 0.4 pts"
  expect savings(Score { ..loser, fuel: 499 }, loser) == "0.1 t"
  expect savings(Score { ..loser, hours: 89 }, loser) == "1 h"
  expect savings(Score { ..loser, roughness: 69 }, loser) == "0.1 pts"
}

pub fn obstacle_text(obstacle: Obstacle) -> Text {
  match obstacle {
    :land => "It would come too close to land."
    :edge_of_chart => "It would leave the chart."
    :end_of_forecast => "It would still be at sea when the forecast ends."
    :waves(height, hour) => "It would meet {tenths(height)} m waves on {day_and_time(hour)}."
    :waves_if(hours_late, height, hour) =>
      "{supposing(hours_late)}, it would meet {tenths(height)} m waves on {day_and_time(hour)}."
  }
}

fn supposing(hours_late: Int) -> Text {
  if hours_late == 0 { return "As forecast" }
  side = if hours_late < 0 { "early" } else { "late" }
  "If the storm is {hours_late.abs().with_noun("hour", "hours")} {side}"
}

test "a reason names any timing but the one that's showing" {
  waves = "would meet 7.1 m waves on Tue 23:00."
  expect obstacle_text(:waves(71, 47)) == "It {waves}"
  expect obstacle_text(:waves_if(0, 71, 47)) == "As forecast, it {waves}"
  expect obstacle_text(:waves_if(-6, 71, 47)) == "If the storm is 6 hours early, it {waves}"
  expect obstacle_text(:waves_if(1, 71, 47)) == "If the storm is 1 hour late, it {waves}"
}

pub fn leeway_text(leeway: Leeway?) -> Text {
  safe = leeway else return "Not safe as forecast."
  "Safe from {safe.early} h early to {safe.late} h late."
}

pub fn worst_text(worst: Worst) -> Text {
  "At worst {tenths(worst.fuel)} t, {tenths(worst.roughness)} pts and {tenths(worst.waves)} m waves."
}

pub fn heading_text(order: Order) -> Text {
  :steam(heading, _) = order else return "Wait"
  degrees = F64(heading.east).atan2(F64(-heading.south)).to_degrees().round().to_int_clamped()
  "{degrees.floor_mod(360).zero_pad(3)}° {heading.name.upper_ascii()}"
}

expect heading_text(:steam(:n, :slow)) == "000° N"
expect heading_text(:steam(:ene, :slow)) == "063° ENE"
expect heading_text(:steam(:sw, :slow)) == "225° SW"
