import gluedgrids { Patch, TextError, Window }

const window = Window { left: -1, top: 5, right: 1, bottom: 6 }

test "each place in the window has its own item" {
  patch = Patch.filled_by(window, (x, y) => (x, y))
  (x, y) = (each(-2..3), each(4..8))
  expect patch.get(x, y) == if -1 <= x <= 1 and 5 <= y <= 6 { some((x, y)) } else { none }
}

test "items are visited and drawn row by row" {
  var patch = Patch<Char>.filled_by(window, (_, _) => '.')
  if edit patch.get(1, 5) is some(item) { item = '#' }
  expect patch.draw(item => item) == "..#\n..."

  var visits = ""
  patch.each((x, y, item) => visits.add("{x},{y}{item} "))
  expect visits == "-1,5. 0,5. 1,5# -1,6. 0,6. 1,6. "
}

test "a window can be at the ends of Int" {
  (low, high) = (Int.min_value(), Int.max_value())
  far = Window { left: high - 1, top: low, right: high, bottom: low + 1 }
  patch = Patch.filled_by(far, (x, y) => (x, y))
  expect patch.get(high, low) == (high, low)
  expect patch.get(low, high) is none
}

test "text is centered on (0, 0), and draws back the same" {
  odd = Patch.from_text("aéc\ndef\nghi\n", symbol => symbol)
  expect odd.window() == Window.around(1) and odd.get(0, -1) == 'é'
  expect odd.draw(symbol => symbol) == "aéc\ndef\nghi"

  even = Patch.from_text("abcd\nefgh", symbol => symbol)
  expect even.window() == Window { left: -2, top: -1, right: 1, bottom: 0 }
  expect even.get(0, 0) == 'g'
}

test "text has to be a rectangle" {
  expect Patch.from_text(each("", "\n", "\n\n"), symbol => symbol) fails :empty
  expect Patch.from_text("ab\ncd\ne", symbol => symbol) fails :uneven_row(2)
  expect Patch.from_text("\nab", symbol => symbol) fails :uneven_row(1)
}

test "map leaves each item in its place" {
  expect Patch.filled_by(window, (x, y) => x * y).map(product => "{product}")
    == Patch.filled_by(window, (x, y) => "{x * y}")
}

type Side = Int where 1 <= it <= 80

test "a patch of any size is filled and visited row by row" (
  left: i16,
  top: i16,
  width: Side,
  height: Side,
) {
  var expected = List<(Int, Int)>(), filled = List<(Int, Int)>(), visited = List<(Int, Int)>()
  area = Window { left, top, right: left + width - 1, bottom: top + height - 1 }
  for y in area.top..=area.bottom {
    for x in area.left..=area.right { expected.push((x, y)) }
  }

  patch = Patch.filled_by(area, (x, y) => {
    filled.push((x, y))
    (x, y)
  })

  patch.each((x, y, item) => {
    expect item == (x, y)
    visited.push(item)
  })

  expect filled == expected and visited == expected
}

test "a visit that fails is the last" {
  var visits = ""
  expect Patch.filled_by(window, (_, _) => 0).each((x, y, _) => {
    visits.add("{x},{y} ")
    if x == 0 { fail TextError.empty }
  }) fails :empty

  expect visits == "-1,5 0,5 "
}

test "text of any size has each character in its place" (
  width: Side,
  height: Side,
  picks: [u8; 31],
) {
  symbols = "ab. é世".char_list()
  rows = List.filled_by(height, row => List.filled_by(width, column => {
    symbols[Int(picks[(row * width + column) % 31]) % symbols.size]
  }))

  lines = rows.map(row => row.map(symbol => "{symbol}").join(""))
  patch = Patch.from_text(lines.join(each("\n", "\r\n")), symbol => symbol)
  expect patch.draw(symbol => symbol) == lines.join("\n")
  for y, row in rows {
    for x, symbol in row { expect patch.get(x - width / 2, y - height / 2) == symbol }
  }
}

test "a row that's too long or too short is named, wherever it is" (width: Side, above: Side) {
  even = "{"x".repeat(width + 1)}\n"
  uneven = "{"x".repeat(width + each(0, 2))}\n"
  text = even.repeat(above) + uneven + even
  expect Patch.from_text(text, symbol => symbol) fails :uneven_row(row) and row == above
}

test "a refusal says what's wrong" {
  expect "{TextError.empty}" == "a patch needs at least one character"
  expect "{TextError.uneven_row(2)}" == "row 2 isn't as long as row 0"
}
