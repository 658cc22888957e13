import ../rules/sea { Weather }
import ../rules/test_seas { add_waves, flat_sea, set_weather }

test "the hatched squares are the cells that are over the limit at that hour" {
  var sea = flat_sea()
  add_waves(edit sea, 3, 2, 61, from: 5, until: 6)
  add_waves(edit sea, 4, 2, 60)
  expect closed_cells(sea, 5) == "M120,80h40v40h-40z"
  expect closed_cells(sea, 4) == "" and closed_cells(sea, 6) == ""
}

test "a cell is shaded for each height that its waves pass" {
  var sea = flat_sea()
  add_waves(edit sea, 3, 2, 45, from: 5, until: 7)
  expect wave_bands(sea, 5.0).count(band => band != "") == 3
  expect wave_bands(sea, 4.5).count(band => band != "") == 1
  expect wave_bands(sea, 3.0).all(band => band == "")
}

test "an arrow points the way that the wind blows" {
  var sea = flat_sea()
  set_weather(edit sea, 2, 0, 0, Weather { wind_south: 20 })
  expect wind_arrows(sea, 0).starts_with("M100,13L100,27M") and wind_arrows(sea, 1) == ""
}
