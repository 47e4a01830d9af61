// Playing the page in a test, and reading its canvas back. Cells are named as on the slate.
import test_tabs { BrowserTab, TestColor, css, open_blank_tab, role, wait }
import ./rules/chart { plan_for }
import ./rules/dive_id { DiveId }
import ./rules/dives { dives }

with test_tabs

// The first dive has markers at B1, B3, D3, E4 and A5, and exits at D1 and C5.
pub const first_fresh = ".~.~. ..... .~.~. ....~ ~.~.."

pub data Player { tab: BrowserTab }

// A window's width and height.
pub type Screen = (Int, Int)

pub type Pointer = finger | mouse

// A point of the window.
pub data Spot { x: F64, y: F64 }

pub fn Spot.plus(self, x: F64, y: F64) -> Spot { Spot { x: @x + x, y: @y + y } }

// Opens a new tab. Any `logbook` is stored before the page loads, and a finger gets a touch screen.
pub fn open_page(
  address: Str,
  size: Screen? = none,
  by: Pointer = :mouse,
  logbook: Str? = none,
  browser: Str = "tab",
) -> Player {
  player = Player { tab: open_blank_tab(browser: browser) }
  if by == :finger { player.tab.add_touch_screen() }
  if size is some((width, height)) { player.tab.resize(width, height) }
  if logbook is some(text) { player.store_logbook(text) }
  player.tab.visit(address)

  // Such a cave has first to be charted.
  if player.dive() is :uncharted(_, _) { wait(1s) }
  player
}

pub fn first_dive() -> Player { open_page("/") }

fn Player.dive(self) -> DiveId {
  address = @tab.address()
  DiveId.read(address.cut('=').1 else "") else panic("{address} names no dive")
}

// How many cells wide the open dive is.
pub fn Player.side(self) -> Int {
  match @dive() {
    :listed(number) => dives[number - 1].puzzle.grid.width
    :uncharted(grade, _) => plan_for(grade).grid.width
  }
}

// This isn't taken from the page, since a change to the page's key would lose every old save.
const logbook_key = "open-air.logbook"

pub fn Player.stored_logbook(self) -> Text? { @tab.stored(:local, logbook_key) }

// Saves a logbook as another tab would. A tab that's frozen doesn't hear of that.
pub fn Player.store_logbook(self, text: Str, is_heard: Bool = true) {
  @tab.store(:local, logbook_key, text, is_heard: is_heard)
}

pub fn board() -> Text { css("#board") }

fn name_of(column: Int, row: Int) -> Text { "{Char(u8(65 + column))}{row + 1}" }

pub fn Player.cells(self) -> List<Text> {
  side = @side()
  List.filled_by(side * side, cell => name_of(cell % side, cell / side))
}

// The pixel that's these shares of the way across and down a cell. The cells fill the canvas but
// for a margin that's 7% of their own width.
pub fn Player.pixel(self, cell: Str, across: F64 = 0.5, down: F64 = 0.5) -> (F64, F64) {
  (width, side) = (@tab.bounding_box(board()).width, F64(@side()))
  column = F64(cell[0] - 'A') + across
  row = F64((cell[1..].to_int() else panic("that isn't a cell")) - 1) + down
  (width * (0.07 + column / side) / 1.14, width * (0.07 + row / side) / 1.14)
}

pub fn Player.point_at(self, cell: Str) {
  (x, y) = @pixel(cell)
  @tab.point_at(board(), x, y)
}

// Presses on the first of some cells, moves to each of the others, and lets go.
pub fn Player.sweep(self, cells: Str) {
  for i, cell in cells.words().list() {
    @point_at(cell)
    if i == 0 { @tab.pointer_down() }
  }

  @tab.pointer_up()
}

// Where the middle of a cell is in the window.
pub fn Player.spot(self, cell: Str) -> Spot {
  (box, (x, y)) = (@tab.bounding_box(board()), @pixel(cell))
  Spot { x: box.x + x, y: box.y + y }
}

// A point of the window, as a step has to name it: by the page, or by a dialog that covers that.
fn Player.aim(self, spot: Spot) -> (Text, F64, F64) {
  target = if @tab.count(role(:dialog)) > 0 { role(:dialog) } else { css("html") }
  box = @tab.bounding_box(target)
  (target, spot.x - box.x, spot.y - box.y)
}

// This presses whatever is there, without scrolling to it.
pub fn Player.press_at(self, spot: Spot, by: Pointer) {
  (target, x, y) = @aim(spot)
  if by == :finger { return @tab.finger_down(target, x, y) }
  @tab.point_at(target, x, y)
  @tab.pointer_down()
}

pub fn Player.move_to(self, spot: Spot, by: Pointer) {
  (target, x, y) = @aim(spot)
  if by == :finger { @tab.finger_move(target, x, y) } else { @tab.point_at(target, x, y) }
}

pub fn Player.let_go(self, by: Pointer) {
  if by == :finger { @tab.finger_up() } else { @tab.pointer_up() }
}

pub fn Player.click_at(self, spot: Spot, by: Pointer) {
  @press_at(spot, by)
  @let_go(by)
}

pub fn Player.tap(self, cell: Str) { @click_at(@spot(cell), :finger) }

// Slides a finger to where a cell was when it came down, and one pixel past that.
pub fn Player.slide(self, from: Str, to: Str) {
  end = @spot(to)
  @press_at(@spot(from), :finger)
  @move_to(end.plus(-1.0, 0.0), :finger)
  @let_go(:finger)
}

pub fn Player.scroll_to_foot(self) { @tab.scroll_by(css(".aids"), 0.0, 2000.0) }

pub fn Player.click(self, cells: Str) {
  for cell in cells.words() { @sweep(cell) }
}

pub fn Player.right_click(self, cells: Str) {
  for cell in cells.words() {
    @point_at(cell)
    @tab.right_click(board())
  }
}

pub fn Player.color(self, cell: Str, across: F64 = 0.5, down: F64 = 0.5) -> TestColor {
  (x, y) = @pixel(cell, across: across, down: down)
  @tab.color_at(board(), x, y)
}

pub fn shade_of(color: TestColor) -> Text {
  if color.b > color.r + 40 { "~" } else if color.r > 160 { "." } else { "#" }
}

// The shades that the canvas shows, going by a spot in each cell that nothing is drawn over.
pub fn Player.slate(self) -> Text {
  side = @side()
  var rows = List<Text>()
  for row in 0..side {
    var shades = ""
    for column in 0..side {
      shades.add(shade_of(@color(name_of(column, row), across: 0.17, down: 0.83)))
    }

    rows.push(shades)
  }

  rows.join(" ")
}

pub fn Player.changed_since(self, earlier: Str) -> Text { @differences(earlier, @slate()) }

// The cells that two slates shade differently.
pub fn Player.differences(self, earlier: Str, later: Str) -> Text {
  (before, after) = (earlier.replace(" ", ""), later.replace(" ", ""))
  var changed = List<Text>()
  for i, cell in @cells() {
    if before[i] != after[i] { changed.push(cell) }
  }

  changed.join(" ")
}

// How many hundredths of a cell its writing spans, within `reach` of its middle. That's enough to
// tell one digit from two.
pub fn Player.writing_span(self, cell: Str, is_dark: Bool = false, reach: Int = 20) -> Int {
  var inked = List<Int>()
  for i in 50 - reach..=50 + reach {
    color = @color(cell, across: F64(i) / 100.0)
    if (color.g < 160) == is_dark { inked.push(i) }
  }

  (inked.last() else 0) - (inked.first() else 0)
}

// The cells that have the cursor's white frame along their tops.
pub fn Player.framed_cells(self) -> List<Text> {
  @cells().filter(cell => [0.3, 0.7].all(across => {
    color = @color(cell, across: across, down: 0.04)
    min(color.r, min(color.g, color.b)) > 245
  }))
}

// The shaded cells that have bare slate or a ring round them, as only those on trial do. The
// pointer has to be off the slate.
pub fn Player.loose_cells(self) -> Text {
  @cells()
    .filter(
      cell => shade_of(@color(cell, across: 0.17, down: 0.83)) != "."
        and @color(cell, across: 0.06, down: 0.3).r > 160
    )
    .join(" ")
}

// The cells that have the supposition's lilac ring.
pub fn Player.ringed_cells(self) -> Text {
  @cells()
    .filter(cell => {
      color = @color(cell, across: 0.08, down: 0.3)
      color.r > color.g + 40 and color.b > color.g + 40
    })
    .join(" ")
}

pub fn is_red(color: TestColor) -> Bool { color.r > 220 and color.g < 140 and color.b < 120 }

pub fn is_amber(color: TestColor) -> Bool {
  color.r > 220 and 140 < color.g < 220 and color.b < 120
}

// The cells whose east or south side the red line crosses, such as "B1>" or "B1v".
pub fn Player.red_line(self) -> List<Text> {
  var crossings = List<Text>()
  for row in 1..=5 {
    for column in "ABCDE".chars {
      cell = "{column}{row}"
      if is_red(@color(cell, across: 1.0)) { crossings.push("{cell}>") }
      if is_red(@color(cell, down: 1.0)) { crossings.push("{cell}v") }
    }
  }

  crossings
}

pub fn Player.heading(self) -> Text { @tab.texts(css(".heading")).join("") }

pub fn Player.status(self) -> Text { @tab.texts(role(:status)).join(" ") }

pub fn Player.buttons(self) -> List<Text> { @tab.texts(css(".note button")) }

// What each dive's card says. "Dives" is opened and closed by keys, which start no double click.
pub fn Player.cards(self) -> List<Text> { @listed(css(".dive-card small")) }

// The uncharted caves that "Dives" lists.
pub fn Player.started_caves(self) -> List<Text> { @listed(css(".unfinished button")) }

fn Player.listed(self, target: Str) -> List<Text> {
  @tab.press_in("Dives", "enter")
  texts = @tab.texts(target)
  @tab.press("escape")
  texts
}

// What the notice of unsaved work says, if it's showing.
pub fn Player.notice(self) -> Text { @tab.texts(css("#unsaved span")).join("") }

pub fn Player.readout(self) -> Text { @tab.texts(css(".readout")).join("") }

// What the page says, and what it has saved. The readout is the line that follows the mouse.
pub fn Player.state(self, has_readout: Bool = true) -> (List<Text>, Text?) {
  (screen, readout) = (@tab.screen(), @readout())
  lines = screen.lines().filter(line => has_readout or line != readout)
  (lines.map(line => Text(line)), @stored_logbook())
}

// Shades all of the first dive's water, and none of its rock.
pub fn Player.flood_first_dive(self) {
  @sweep("A1 E1 E5 A5")
  @sweep("A2 A3 E3")
}

pub fn Player.solve_first_dive(self) {
  @flood_first_dive()
  @tab.click("Rock")
  @sweep("B2 D2 D4 A4")
}
