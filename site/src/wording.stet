// How figures and times are written.
import ./rules/obstacle { Obstacle }
import ./rules/order { Order }
import ./rules/score { Score }
import ./rules/sea { forecast_hours }

pub const days = ["Mon", "Tue", "Wed", "Thu", "Fri", "Sat", "Sun"]

// The ship sails at the start of Monday.
pub fn day_and_time(hour: Int) -> Text {
  if hour >= forecast_hours { return "Sun 24:00" }
  "{days[hour / 24]} {(hour % 24).zero_pad(2)}:00"
}

expect day_and_time(0) == "Mon 00:00"
expect day_and_time(57) == "Wed 09:00"
expect day_and_time(168) == "Sun 24:00"

pub fn tenths(count: Int) -> Text { "{(count / 10).with_commas()}.{count % 10}" }

expect tenths(7) == "0.7"
expect tenths(12340) == "1,234.0"

pub fn knots(order: Order) -> Text { (F64(order.miles()) / F64(order.hours())).to_fixed(1) }

expect knots(:steam(:e, :full)) == "20.0"
expect knots(:steam(:nne, :cruise)) == "14.9"

pub fn savings(winner: Score, loser: Score) -> Text {
  (fuel, roughness) = (tenths(loser.fuel - winner.fuel), tenths(loser.roughness - winner.roughness))
  "{fuel} t, {loser.hours - winner.hours} h and {roughness} pts"
}

pub fn obstacle_text(obstacle: Obstacle) -> Text {
  match obstacle {
    :land => "It would come too close to land."
    :edge_of_chart => "It would leave the chart."
    :end_of_forecast => "It would still be at sea when the forecast ends."
    :waves(height, hour) => "It would meet {tenths(height)} m waves on {day_and_time(hour)}."
  }
}

pub fn heading_text(order: Order) -> Text {
  :steam(heading, _) = order else return "Wait"
  degrees = F64(heading.east).atan2(F64(-heading.south)).to_degrees().round().to_int_clamped()
  "{degrees.floor_mod(360).zero_pad(3)}° {heading.name.upper_ascii()}"
}

expect heading_text(:steam(:n, :slow)) == "000° N"
expect heading_text(:steam(:ene, :slow)) == "063° ENE"
expect heading_text(:steam(:sw, :slow)) == "225° SW"
