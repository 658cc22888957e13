// How figures and times are written.
import ./rules/order { Order }
import ./rules/sea { forecast_hours }

pub const days = ["Mon", "Tue", "Wed", "Thu", "Fri", "Sat", "Sun"]

// The ship sails at the start of Monday.
pub fn day_and_time(hour: Int) -> Text {
  if hour >= forecast_hours { return "Sun 24:00" }
  "{days[hour / 24]} {(hour % 24).zero_pad(2)}:00"
}

expect day_and_time(0) == "Mon 00:00"
expect day_and_time(57) == "Wed 09:00"
expect day_and_time(168) == "Sun 24:00"

pub fn tenths(count: Int) -> Text { "{(count / 10).with_commas()}.{count % 10}" }

expect tenths(7) == "0.7"
expect tenths(12340) == "1,234.0"

pub fn knots(order: Order) -> Text { (F64(order.miles()) / F64(order.hours())).to_fixed(1) }

expect knots(:steam(:e, :full)) == "20.0"
expect knots(:steam(:nne, :cruise)) == "14.9"
