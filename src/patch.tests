const window = Window { left: -1, top: 5, right: 1, bottom: 6 }

test "each place in the window has its own item" {
  patch = Patch.filled_by(window, (x, y) => (x, y))
  (x, y) = (each(-2..3), each(4..8))
  expect patch.get(x, y) == if -1 <= x <= 1 and 5 <= y <= 6 { some((x, y)) } else { none }
}

test "items are visited and drawn row by row" {
  var patch = Patch<Char>.filled_by(window, (_, _) => '.')
  if edit patch.get(1, 5) is some(item) { item = '#' }
  expect patch.draw(item => item) == "..#\n..."

  var visits = ""
  patch.each((x, y, item) => visits.add("{x},{y}{item} "))
  expect visits == "-1,5. 0,5. 1,5# -1,6. 0,6. 1,6. "
}

test "a window can be at the ends of Int" {
  (low, high) = (Int.min_value(), Int.max_value())
  far = Window { left: high - 1, top: low, right: high, bottom: low + 1 }
  patch = Patch.filled_by(far, (x, y) => (x, y))
  expect patch.get(high, low) == (high, low)
  expect patch.get(low, high) is none
}
