// A flat rectangle of items, with no seams.

// The x and y that a patch covers, including all four bounds. x grows rightward and y downward.
pub data Window { left: Int, top: Int, right: Int, bottom: Int }
  where left <= right and top <= bottom

// The square that reaches `radius` cells each way from (0, 0).
pub fn Window.around(radius: Size) -> Window {
  claim every x: Int, y: Int {
    result.has(x, y) == (-radius <= x <= radius and -radius <= y <= radius)
  }

  Window { left: -radius, top: -radius, right: radius, bottom: radius }
}

pub fn Window.has(self, x: Int, y: Int) -> Bool { @left <= x <= @right and @top <= y <= @bottom }

// Whether (x, y) comes before (later_x, later_y), going row by row.
pub spec fn is_earlier(x: Int, y: Int, later_x: Int, later_y: Int) -> Bool {
  y < later_y or (y == later_y and x < later_x)
}

// How many of the window's places come before that one.
pub spec fn Window.rank(self, x: Int, y: Int) -> Int {
  (y - @top) * (@right - @left + 1) + (x - @left)
}

pub proof fn ranks_go_row_by_row(window: Window, x: Int, y: Int) {
  require window.left <= x <= window.right and window.top <= y <= window.bottom

  claim every a: Int, b: Int {
    if window.has(a, b) {
      (window.rank(a, b) < window.rank(x, y)) == is_earlier(a, b, x, y)
        and (window.rank(a, b) == window.rank(x, y)) == (a == x and b == y)
    }
  }
}

// Numbers a window's places row by row.
type Layout { window: Window, width: Size, size: Size }
  claim @width == @window.right - @window.left + 1
  claim @size == @width * (@window.bottom - @window.top + 1)

fn Layout.new(window: Window) -> Layout {
  width = Size.of(i128(window.right) - window.left + 1) else too_large()
  height = Size.of(i128(window.bottom) - window.top + 1) else too_large()
  Layout { window, width, size: Size.of(i128(width) * height) else too_large() }
}

fn too_large() -> never { panic("a grid has more cells than memory can hold") }

fn Layout.index(self, x: Int, y: Int) -> Int? {
  claim if result is some(at) { 0 <= at < @size and @position(at) == (x, y) }

  if @window.has(x, y) { (y - @window.top) * @width + (x - @window.left) } else { none }
}

fn Layout.position(self, at: Int) -> (Int, Int) {
  require 0 <= at < @size

  (@window.left + at % @width, @window.top + at / @width)
}

pub type Patch<T: Owned> { layout: Layout, items: List<T> } where items.size == layout.size

// Calls `item_at` with each x and y, row by row. Like a List, it panics if memory can't hold them.
pub fn Patch.filled_by(window: Window, item_at: fn(Int, Int) -> T) -> Patch<T> {
  claim result.window() == window

  claim every x: Int, y: Int {
    if window.has(x, y) and item_at(x, y) returns item { identical(result.get(x, y), some(item)) }
  }

  layout = Layout(window)
  items = List.filled_by(layout.size, at => {
    (x, y) = layout.position(at)
    item_at(x, y)
  })

  Patch { layout, items }
}

// Rows are numbered from 0.
pub type TextError = empty | uneven_row(Int)

TextError is Shown {
  fn text(self) -> Text {
    match self {
      :empty => "a patch needs at least one character"
      :uneven_row(row) => "row {row} isn't as long as row 0"
    }
  }
}

// Makes an item of each character, with a row for each line. The middle one is at (0, 0). Where two
// columns or rows share the middle, that's the later one.
pub fn Patch.from_text(text: Str, item_for: fn(Char) -> T) -> Patch<T> fails TextError {
  rows = text.lines().map(line => line.char_list())
  width = rows.first()?.size else fail :empty
  if rows.find_where(row => row.size != width) is some(row) { fail :uneven_row(row) }
  if width == 0 { fail :empty }

  (left, top) = (-(width / 2), -(rows.size / 2))
  layout = Layout(Window { left, top, right: left + width - 1, bottom: top + rows.size - 1 })
  items = rows.flat_map(row => row.map(symbol => item_for(symbol)))
  if items.size != layout.size { panic("rows of one length fill their window") }
  Patch { layout, items }
}

pub fn Patch.window(self) -> Window { @layout.window }

// Returns the item itself, which can be changed in place, or none if it's outside the window.
pub fn Patch.get(self, x: Int, y: Int) -> edit T? { @items.get(try @layout.index(x, y)) }

// Visits each x, y and item, row by row. It stops at the first call that fails.
pub fn Patch.each<T: Owned, E>(self, visit: fn(Int, Int, T) fails E) fails E {
  for at, item in @items {
    (x, y) = @layout.position(at)
    visit(x, y, item)
  }
}

pub fn Patch.map<T: Owned, U: Owned>(self, convert: fn(T) -> U) -> Patch<U> {
  claim result.window() == @window()
  claim every x: Int, y: Int {
    if @get(x, y) is some(item) { identical(result.get(x, y), some(convert(item))) }
  }

  Patch { layout: @layout, items: @items.map(item => convert(item)) }
}

// Returns a line of text for each row.
pub fn Patch.draw(self, symbol: fn(T) -> Char) -> Text {
  var text = ""
  @each((x, y, item) => {
    if x == @window().left and y > @window().top { text.push('\n') }
    text.push_char(symbol(item))
  })

  text
}
