import ../rules/sea { Weather }
import ../rules/test_seas { add_land, add_waves, flat_sea, set_weather, with_margin }

test "the hatched squares are the cells that are over the limit at that hour" {
  var sea = flat_sea()
  add_waves(edit sea, 3, 2, 61, from: 5, until: 6)
  add_waves(edit sea, 4, 2, 60)
  expect closed_cells(sea, 5) == "M120,80h40v40h-40z"
  expect closed_cells(sea, 4) == "" and closed_cells(sea, 6) == ""
}

test "the margin's squares are the cells that nothing else closes at that hour" {
  var sea = flat_sea()
  add_waves(edit sea, 3, 2, 61, from: 20, until: 21)
  add_waves(edit sea, 4, 2, 60)
  add_waves(edit sea, 5, 2, 61, from: 20, until: 21)
  add_land(edit sea, 5, 2)
  expect margin_cells(sea, 19) == ""
  wary = with_margin(sea, 6)
  for hour in [14, 19, 21, 26] { expect margin_cells(wary, hour) == "M120,80h40v40h-40z" }
  for hour in [13, 20, 27] { expect margin_cells(wary, hour) == "" }
}

test "a cell is shaded for each height that its waves pass" {
  var sea = flat_sea()
  add_waves(edit sea, 3, 2, 45, from: 5, until: 7)
  expect wave_bands(sea, 5.0).count(band => band != "") == 3
  expect wave_bands(sea, 4.5).count(band => band != "") == 1
  expect wave_bands(sea, 3.0).all(band => band == "")
}

test "an arrow points the way that the wind blows" {
  var sea = flat_sea()
  set_weather(edit sea, 2, 0, 0, Weather { wind_south: 20 })
  expect wind_arrows(sea, 0).starts_with("M100,13L100,27M") and wind_arrows(sea, 1) == ""
}
