// A large table of figures, laid out as `unicode.format_table` would, but with no Text for a cell.
import unicode
import ./times { Minute }

// A name, the text that's safe to print for it, and that text's width on a terminal.
pub data Label { name: Text, text: Text, width: Int }

// The library cleans and measures the name, in a table of its own with a bar after it.
pub fn label(name: Str) -> Label {
  (named, some(blank)) = unicode.format_table([[name, "|"], ["", "|"]], []).cut('\n')
    else panic("the table has two rows")
  Label { name, text: named[..named.size - "  |".size], width: blank.size - "  |\n".size }
}

// Writes leftward from `at`, which is the order that digits come in, and aligns a cell on the
// right.
pub type Pen { bytes: List<u8>, at: Int }

pub inline fn Pen.text(edit self, text: Str) {
  @bytes[@at - text.size..@at].copy_from(text.bytes)
  @at -= text.size
}

inline fn Pen.digit(edit self, number: Size) {
  @at -= 1
  @bytes[@at] = '0' + u8(number % 10)
}

pub inline fn Pen.number(edit self, number: Size) {
  var rest = number
  while rest >= 10 {
    @digit(rest)
    rest /= 10
  }

  @digit(rest)
}

pub inline fn Pen.with_commas(edit self, number: Size) {
  var rest = number
  while rest >= 1000 {
    for place in [1, 10, 100] { @digit(rest / place) }
    @text(",")
    rest /= 1000
  }

  @number(rest)
}

pub inline fn Pen.hundredths(edit self, units: Size) {
  @digit(units)
  @digit(units / 10)
  @text(".")
  @number(units / 100)
}

pub inline fn Pen.minute(edit self, minute: Minute) {
  minutes: Size = Int(minute)
  @digit(minutes)
  @digit(minutes % 60 / 10)
  @text(":")
  @digit(minutes / 60)
  @number(minutes / 600)
}

// Two Ints and the words around them fit in this.
const max_cell_size = 64

// Adds a blank line and then a table with a row for each place, unless there are none.
pub fn write<T, E>(
  title: Str,
  places: [Label],
  headings: [Label],
  columns: [T],
  cell: fn(edit Pen, T, Int),
  add: fn([u8]) fails E,
) {
  if places.is_empty() { return }

  var pen = Pen { bytes: List.filled(max_cell_size, 0), at: 0 }
  first_width = max(label(title).width, places.map(place => place.width).max() else 0)
  var ruler: List<Text> = ["-".repeat(first_width)], ends = List<Int>(), end = 0
  for index, column in columns {
    var width = headings[index].width
    for row in 0..places.size {
      pen.at = max_cell_size
      cell(edit pen, column, row)
      width = max(width, max_cell_size - pen.at)
    }

    ruler.push("-".repeat(width))
    end += 2 + width
    ends.push(end)
  }

  // The library lays out the headings, above a row that's as wide as each column.
  alignments = [unicode.Align.left] + List.filled(columns.size, unicode.Align.right)
  top = unicode.format_table([[title] + headings.map(heading => heading.name), ruler], alignments)
  add("\n{top.cut('\n').0}\n")

  pen.bytes = List.filled(end + 1, '\n')
  for row, place in places {
    pen.bytes[..end].fill(' ')
    for index, column in columns {
      pen.at = ends[index]
      cell(edit pen, column, row)
    }

    add(place.text + " ".repeat(first_width - place.width))
    add(pen.bytes)
  }
}
