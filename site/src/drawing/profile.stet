// A graph of the waves that a ship meets. It's a unit across for each hour, and a unit up for each
// tenth of a meter.

pub const height = 100

pub fn height_of(waves: Int) -> Int { height - waves }

// The area under a step for each hour.
pub fn steps(waves: [Int]) -> Text {
  var path = "M0,{height}"
  for wave in waves { path.add("V{height_of(wave)}h1") }
  path + "V{height}Z"
}

expect steps([20, 45]) == "M0,100V80h1V55h1V100Z"
