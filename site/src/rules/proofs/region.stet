// Why cutting a region along a line leaves just the part that's on one side of it.
//
// Everything here is said of straight lines, each of which is where some Slope is zero. That needs
// no areas or angles, and so it also covers a region that has shrunk to a line or a point.
part of region

spec fn divides(divisor: Int, number: Int) -> Bool {
  if divisor == 0 { number == 0 } else { divisor > 0 and number % divisor == 0 }
}

spec fn has_same_sign(a: Int, b: Int) -> Bool { (a > 0) == (b > 0) and (a < 0) == (b < 0) }

spec fn is_in_proportion(balance: Balance, fuel: Int, time: Int, calm: Int) -> Bool {
  every slope: Slope {
    has_same_sign(slope.at(balance), slope.fuel * fuel + slope.time * time + slope.calm * calm)
  }
}

proof fn a_multiple_is_in_proportion(
  balance: Balance,
  times: Int,
  fuel: Int,
  time: Int,
  calm: Int,
) {
  require times > 0
  require fuel == times * balance.fuel
    and time == times * balance.time
    and calm == times * balance.calm
  claim is_in_proportion(balance, fuel, time, calm)
}

spec fn is_mix(point: Balance, a: Balance, a_parts: Int, b: Balance, b_parts: Int) -> Bool {
  every slope: Slope {
    has_same_sign(slope.at(point), a_parts * slope.at(a) + b_parts * slope.at(b))
  }
}

spec fn side(slope: Slope, point: Balance) -> Bool { slope.at(point) >= 0 }

// No line has `a` and `b` on one side, and the point on the other.
spec fn is_between(point: Balance, a: Balance, b: Balance) -> Bool {
  every slope: Slope {
    side(slope, point) == side(slope, a) or side(slope, point) == side(slope, b)
  }
}

spec fn crosses(cut: Slope, a: Balance, b: Balance) -> Bool {
  (cut.at(a) > 0 and cut.at(b) < 0) or (cut.at(a) < 0 and cut.at(b) > 0)
}

proof fn a_crossing_is_on_the_cut(cut: Slope, a: Balance, b: Balance, point: Balance) {
  require crosses(cut, a, b) and is_mix(point, a, cut.at(b).abs(), b, cut.at(a).abs())
  claim cut.at(point) == 0 and is_between(point, a, b)
}

spec fn alternate(slope: Slope, a: Balance, b: Balance, c: Balance, d: Balance) -> Bool {
  side(slope, a) != side(slope, b)
    and side(slope, b) != side(slope, c)
    and side(slope, c) != side(slope, d)
}

spec fn is_crossed_twice_at_most(slope: Slope, corners: [Balance]) -> Bool {
  every d in 0..corners.size {
    every c in 0..d {
      every b in 0..c {
        every a in 0..b {
          not alternate(slope, corners[a], corners[b], corners[c], corners[d])
        }
      }
    }
  }
}

// Going round the corners in order, you cross no line more than twice.
spec fn is_convex(corners: [Balance]) -> Bool {
  opaque

  every slope: Slope { is_crossed_twice_at_most(slope, corners) }
}

spec fn surround(corners: [Balance], balance: Balance) -> Bool {
  every slope: Slope {
    if is_never_negative(slope, corners) { slope.favors(balance) }
  }
}

spec fn after(corners: [Balance], at: Int) -> Int {
  if at + 1 < corners.size { at + 1 } else { 0 }
}

// Place 2i of the outline is corner i, and place 2i + 1 is somewhere on the side that follows it.
spec fn is_at_place(corners: [Balance], point: Balance, place: Int) -> Bool {
  0 <= place < 2 * corners.size
    and if place % 2 == 0 {
      point == corners[place / 2]
    } else {
      is_between(point, corners[place / 2], corners[after(corners, place / 2)])
    }
}

spec fn is_along_outline(corners: [Balance], kept: [Balance], places: [Int]) -> Bool {
  places.size == kept.size
    and (every k in 0..kept.size { is_at_place(corners, kept[k], places[k]) })
    and every later in 0..kept.size {
      every earlier in 0..later { places[earlier] < places[later] }
    }
}

// A corner next to this place that's on the same side of the line as the point is. The first corner
// counts as `corners.size` if it's reached from the last.
spec fn stand_in(corners: [Balance], slope: Slope, point: Balance, place: Int) -> Int {
  require is_at_place(corners, point, place)
  claim place / 2 <= result <= (place + 1) / 2
  claim side(slope, point) == side(slope, corners[if result < corners.size { result } else { 0 }])

  if side(slope, point) == side(slope, corners[place / 2]) { place / 2 } else { place / 2 + 1 }
}

proof fn no_zigzag(corners: [Balance], slope: Slope, a: Int, b: Int, c: Int, d: Int) {
  require is_convex(corners) and 0 <= a < b < c < d < corners.size
  claim not alternate(slope, corners[a], corners[b], corners[c], corners[d])

  prove is_crossed_twice_at_most(slope, corners)
}

proof fn an_outline_stays_convex(corners: [Balance], kept: [Balance], places: [Int]) {
  require is_convex(corners) and is_along_outline(corners, kept, places)
  claim is_convex(kept)

  prove every slope: Slope {
    every d in 0..kept.size {
      every c in 0..d {
        every b in 0..c {
          every a in 0..b { not alternate(slope, kept[a], kept[b], kept[c], kept[d]) }
        }
      }
    }
  } by {
    first = stand_in(corners, slope, kept[a], places[a])
    second = stand_in(corners, slope, kept[b], places[b])
    third = stand_in(corners, slope, kept[c], places[c])
    fourth = stand_in(corners, slope, kept[d], places[d])
    prove places[a] < places[b] < places[c] < places[d]
    if alternate(slope, kept[a], kept[b], kept[c], kept[d]) {
      if fourth < corners.size {
        no_zigzag(corners, slope, first, second, third, fourth)
      } else {
        // The last stand-in is the first corner, so the zigzag begins there.
        no_zigzag(corners, slope, 0, first, second, third)
      }
    }
  }
}

// `kept` has what the cut leaves of corner `at`, and of the side that follows it.
spec fn has_kept_side(corners: [Balance], cut: Slope, kept: [Balance], at: Size) -> Bool {
  require at < corners.size

  (corner, next) = (corners[at], corners[after(corners, at)])
  (not side(cut, corner) or kept.has(corner))
    and (not crosses(cut, corner, next)
      or any point in kept { cut.at(point) == 0 and is_between(point, corner, next) })
}

spec fn is_cut_from(corners: [Balance], cut: Slope, kept: [Balance]) -> Bool {
  every at in 0..corners.size { has_kept_side(corners, cut, kept, at) }
}

spec fn is_up_along_cut(slope: Slope, cut: Slope, kept: [Balance]) -> Bool {
  every point in kept {
    if cut.at(point) == 0 { side(slope, point) }
  }
}

proof fn a_run_below_is_not_cut(
  corners: [Balance],
  cut: Slope,
  kept: [Balance],
  slope: Slope,
  from: Int,
  to: Int,
) {
  require is_cut_from(corners, cut, kept) and is_up_along_cut(slope, cut, kept)
  require 0 <= from <= to < corners.size
  require every at in from..to + 1 { not side(slope, corners[at]) }
  claim side(cut, corners[from]) == side(cut, corners[to])
  decreases to - from

  if from < to {
    a_run_below_is_not_cut(corners, cut, kept, slope, from, to - 1)
  }
}

// Two corners that are below a line are joined by a run of such corners, one way round or the
// other.
proof fn corners_below_are_not_parted(
  corners: [Balance],
  cut: Slope,
  kept: [Balance],
  slope: Slope,
  a: Int,
  b: Int,
) {
  require is_convex(corners)
    and is_cut_from(corners, cut, kept)
    and is_up_along_cut(slope, cut, kept)
  require 0 <= a < b < corners.size and not side(slope, corners[a]) and not side(slope, corners[b])
  claim side(cut, corners[a]) == side(cut, corners[b])

  last = corners.size - 1
  prove every above in a..b + 1 {
    if side(slope, corners[above]) { side(cut, corners[a]) == side(cut, corners[b]) }
  } by {
    prove every at in 0..a { not side(slope, corners[at]) }

    prove every at in b + 1..corners.size { not side(slope, corners[at]) } by {
      no_zigzag(corners, slope, a, above, b, at)
    }

    a_run_below_is_not_cut(corners, cut, kept, slope, 0, a)
    a_run_below_is_not_cut(corners, cut, kept, slope, b, last)
  }

  if every at in a..b + 1 { not side(slope, corners[at]) } {
    a_run_below_is_not_cut(corners, cut, kept, slope, a, b)
  }
}

spec fn blend(a: Slope, a_parts: Int, b: Slope, b_parts: Int) -> Slope {
  opaque

  claim every point: Balance {
    result.at(point) == a_parts * a.at(point) + b_parts * b.at(point)
  }

  Slope {
    fuel: a_parts * a.fuel + b_parts * b.fuel,
    time: a_parts * a.time + b_parts * b.time,
    calm: a_parts * a.calm + b_parts * b.calm,
  }
}

// Where the cut crosses the chord from a corner that stays to one that goes is among what's kept.
proof fn a_chord_crosses_inside(
  corners: [Balance],
  cut: Slope,
  kept: [Balance],
  slope: Slope,
  stays: Int,
  goes: Int,
) {
  require is_convex(corners)
    and is_cut_from(corners, cut, kept)
    and is_up_along_cut(slope, cut, kept)
  require 0 <= stays < corners.size and side(cut, corners[stays])
  require 0 <= goes < corners.size and not side(cut, corners[goes])
  claim cut.at(corners[stays]) * slope.at(corners[goes])
    >= cut.at(corners[goes]) * slope.at(corners[stays])

  (a, b) = (corners[stays], corners[goes])
  level = blend(slope, cut.at(a) - cut.at(b), cut, slope.at(b) - slope.at(a))

  // This slope is the same at both ends of the chord, and has the sign of `slope` along the cut.
  prove level.at(a) == level.at(b)
  if level.at(a) < 0 {
    corners_below_are_not_parted(corners, cut, kept, level, min(stays, goes), max(stays, goes))
  }
}

// A line that has all that's kept on one side can be turned, about the point where it meets the
// cut, until it has each of the old corners on that side too. This does those from `done` on.
proof fn turn_past_old_corners(
  corners: [Balance],
  cut: Slope,
  kept: [Balance],
  slope: Slope,
  balance: Balance,
  done: Int,
) {
  require is_convex(corners) and is_cut_from(corners, cut, kept)
  require surround(corners, balance) and cut.favors(balance)
  require is_up_along_cut(slope, cut, kept) and 0 <= done <= corners.size
  require every at in 0..corners.size {
    if at < done or side(cut, corners[at]) { side(slope, corners[at]) }
  }

  claim slope.favors(balance)
  decreases corners.size - done

  if done == corners.size { return }
  if side(slope, corners[done]) {
    turn_past_old_corners(corners, cut, kept, slope, balance, done + 1)
  } else {
    turned = blend(slope, -cut.at(corners[done]), cut, slope.at(corners[done]))
    prove every at in 0..corners.size {
      if at <= done or side(cut, corners[at]) { side(turned, corners[at]) }
    } by {
      if side(cut, corners[at]) { a_chord_crosses_inside(corners, cut, kept, slope, at, done) }
    }

    turn_past_old_corners(corners, cut, kept, turned, balance, done + 1)
  }
}

proof fn a_cut_loses_nothing_else(
  corners: [Balance],
  cut: Slope,
  kept: [Balance],
  balance: Balance,
) {
  require is_convex(corners) and is_cut_from(corners, cut, kept)
  require surround(corners, balance) and cut.favors(balance)
  claim surround(kept, balance)

  prove every slope: Slope {
    if is_never_negative(slope, kept) { slope.favors(balance) }
  } by {
    turn_past_old_corners(corners, cut, kept, slope, balance, 0)
  }
}
