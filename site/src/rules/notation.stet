// Puzzles and slates as text, with a line for each row.
//
// In a puzzle, spaces divide the cells. "." is a blank and "E" is an exit. A marker is one or two
// of the arrows "^>v<", and then its distance if it gives one, as in "^<12".
//
// In a slate, each cell is one character: "~" for water, "#" for rock and "." if it's unshaded.
//
// Saved work is a slate. If it has a trial, "/" and the settled slate come next, and then "/" and
// the supposition's cell if there is one.
import ./grid { Direction, Grid, Side }
import ./puzzle { Clue, Marker, Puzzle, Shade, Slate }
import ./sketch { Trial, Work }

table arrow(direction: Direction) -> Str {
  :north => "^"
  :east  => ">"
  :south => "v"
  :west  => "<"
}

table symbol(shade: Shade) -> Str {
  :unshaded => "."
  :water    => "~"
  :rock     => "#"
}

pub fn read_puzzle(text: Str) -> Puzzle? {
  rows = text.trim().lines()
  width = try Side.of((try rows.first()).words().list().size)
  var clues = List<Clue>()
  for row in rows {
    words = row.words().list()
    if words.size != width { return none }
    for word in words { clues.push(try read_clue(word)) }
  }

  Puzzle { grid: Grid(width, try Side.of(rows.size)), clues }
}

fn read_clue(word: Str) -> Clue? {
  if word == "." { return :blank }
  if word == "E" { return :exit }

  ways = Direction.all.filter(direction => word.contains(arrow(direction)))
  if ways.size > 2 { return none }
  way = try ways.first()
  digits = try word.strip_prefix(ways.map(arrow).join(""))
  distance: Size? = if digits.is_empty() { none } else { try Size.of(try digits.to_int()) }
  :marker(Marker { way, tied_way: ways.get(1), distance })
}

pub fn write_puzzle(puzzle: Puzzle) -> Text {
  words = puzzle.clues.map(clue => write_clue(clue).pad_end(4))
  words.chunks(puzzle.grid.width).map(row => Text(row.join(" ").trim())).join("\n")
}

fn write_clue(clue: Clue) -> Text {
  match clue {
    :blank => "."
    :exit => "E"
    :marker(marker) => {
      arrows = marker.ways().map(arrow).join("")
      if marker.distance is some(distance) { "{arrows}{distance}" } else { arrows }
    }
  }
}

// Spaces and line breaks are skipped.
pub fn read_slate(text: Str) -> Slate? {
  var slate = List<Shade>()
  for byte in text.bytes {
    if byte.is_space() { continue }
    slate.push(try Shade.all.first_where(shade => symbol(shade)[0] == byte))
  }

  slate
}

pub fn write_slate(slate: [Shade]) -> Text { slate.map(symbol).join("") }

pub fn read_work(text: Str) -> Work? {
  (slate, rest) = text.cut('/')
  trial = rest else return Work { slate: try read_slate(slate) }
  (settled, cell) = trial.cut('/')
  supposition: Int? = if cell is some(digits) { try digits.to_int() } else { none }
  Work {
    slate: try read_slate(slate),
    trial: Trial { settled: try read_slate(settled), supposition },
  }
}

pub fn write_work(work: Work) -> Text {
  var text = write_slate(work.slate)
  if work.trial is some(trial) {
    text.add("/{write_slate(trial.settled)}")
    if trial.supposition is some(cell) { text.add("/{cell}") }
  }

  text
}
