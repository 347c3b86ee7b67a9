import math { pi }

test "the strength rises evenly from the line to the drag's start, and dye wicks 6 past the line" {
  upward = Point.toward(F64(each(0..16)) * pi / 8.0)
  to = Point { x: 63.5, y: 40.0 }
  line = Waterline { from: to - upward * 20.0, to }
  aside = upward.quarter_turned() * each(-70.0, 0.0, 33.0)
  for (past, immersion) in [
    (-50.0, Immersion.under(10_000)),
    (-20.0, Immersion.under(10_000)),
    (-5.0, Immersion.under(2500)),
    (-0.01, Immersion.under(5)),
    (0.0, Immersion.wicking),
    (6.0, Immersion.wicking),
    (6.000_001, Immersion.in_air),
  ] {
    expect line.immersion_at(to + aside + upward * past) == immersion
  }
}

test "the share that goes under counts patches that are short of the line, and rounds up" {
  corner = Point { x: 127.0, y: 127.0 }
  for (reach, count, percent) in [(0.5, 1, 1), (12.0, 300, 2), (127.0, 16_383, 100)] {
    line = Waterline { from: corner, to: corner - Point { x: reach, y: reach } }
    expect (line.count_under(Pile.flat()), line.percent_under(Pile.flat())) == (count, percent)
  }
}
