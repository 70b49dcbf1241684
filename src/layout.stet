// Says where each cell of a hill goes in a picture of any size.
import ./grid { Spot }

// One direction of the picture. Its places are columns or half rows.
pub data Axis { cells: Size, places: Size, places_per_character: Int }
  where 1 <= places_per_character <= 2

// `kept` has the columns of the hill that a narrow picture mustn't leave out.
pub data Layout { across: Axis, down: Axis, kept: List<Int> }

// Fits a hill of this many cells to a picture of this many characters.
pub fn of(cells: (Size, Size), characters: (Size, Size), take kept: List<Int>) -> Layout {
  Layout {
    across: Axis { cells: cells.0, places: characters.0, places_per_character: 1 },
    down: Axis { cells: cells.1, places: 2 * characters.1, places_per_character: 2 },
    kept,
  }
}

pub fn Layout.is_enlarged(self) -> Bool {
  @across.places > @across.cells or @down.places > @down.cells
}

// The cell that a place shows, and how many places it is past the middle of that cell's block.
pub data Position { cell: Int, past_middle: Int }

// A kept column that would be left out takes the place of the next one that's shown.
pub fn Layout.locate_column(self, place: Size) -> Position {
  claim if has_room(@across) { result.cell == @across.cell_at(place) }

  if @across.places < @across.cells
      and @kept.first_where(x => @across.start(x) == place) is some(x) {
    return Position { cell: x, past_middle: 0 }
  }

  @across.locate(place)
}

pub fn Axis.locate(self, place: Size) -> Position {
  claim result.cell == @cell_at(place)

  cell = @cell_at(place)
  Position { cell, past_middle: place - @middle(cell) }
}

// Half a character. It shows the cell at `spot`, and is this many columns to the right of the
// middle of that cell's block, and this many half rows down from it.
pub data Patch { spot: Spot, right: Int = 0, down: Int = 0 }

pub fn patch(across: Position, down: Position) -> Patch {
  Patch {
    spot: Spot { x: across.cell, y: down.cell },
    right: across.past_middle,
    down: down.past_middle,
  }
}

// Cells are stretched one by one. Where there's no room for them all, they're left out a character
// at a time, so that the two cells of a character are still neighbors.
fn Axis.group(self) -> Int {
  if @places >= @cells { 1 } else { @places_per_character }
}

fn Axis.cell_at(self, place: Size) -> Int {
  claim if has_room(self) { is_in_cell(self, place, result) }

  group = @group()
  group * (place / group * @cells / @places) + place % group
}

// The first place that shows this cell. If the cell is left out, it's that of a later one.
pub fn Axis.start(self, cell: Int) -> Int {
  claim if has_room(self) or (@places_per_character == 1 and @cells > 0) {
    is_first_place(self, result, cell)
  }

  group = @group()
  group * (cell / group * @places).ceil_div(@cells) + cell % group
}

// If a block has a whole character to itself, its middle is in one.
pub fn Axis.middle(self, cell: Int) -> Int {
  start = @start(cell)
  if @places <= @cells { start } else { (start + @start(cell + 1) - 1) / 2 }
}

spec fn has_room(axis: Axis) -> Bool { 0 < axis.cells <= axis.places }

// A place belongs to the cell that its near edge falls in, when the two are scaled to one length.
spec fn is_in_cell(axis: Axis, place: Int, cell: Int) -> Bool {
  cell * axis.places <= place * axis.cells < (cell + 1) * axis.places
}

spec fn is_first_place(axis: Axis, place: Int, cell: Int) -> Bool {
  (place - 1) * axis.cells < cell * axis.places <= place * axis.cells
}

// Where there's room, each cell is one unbroken block. Blocks end where the next ones start, so
// cells that touch in the cave touch in the picture.
pub proof fn each_cell_is_one_block(axis: Axis, cell: Size, place: Size) {
  require has_room(axis)
  claim if axis.cell_at(place) returns shown
      and axis.start(cell) returns start
      and axis.start(cell + 1) returns end {
    (shown == cell) == (start <= place < end)
  }
}

// The blocks fill the picture. None is empty, and they differ by at most one place.
pub proof fn blocks_are_even(axis: Axis, cell: Size) {
  require has_room(axis)
  claim if axis.start(0) returns start { start == 0 }
  claim if axis.start(axis.cells) returns end { end == axis.places }
  claim if axis.start(cell) returns start and axis.start(cell + 1) returns end {
    1 <= axis.places / axis.cells <= end - start <= axis.places / axis.cells + 1
  }
}

// The picture never joins two cells that are apart in the cave.
pub proof fn skips_no_cell(axis: Axis, place: Size) {
  require has_room(axis) and place + 1 < axis.places
  claim if axis.cell_at(place) returns here and axis.cell_at(place + 1) returns next {
    next == here or next == here + 1
  }
}

// Down to half the hill's width, a kept column is in the picture, at the place that `middle` gives.
// It only needs not to be the last, nor beside another that's kept.
pub proof fn kept_column_is_shown(fit: Layout, column: Size) {
  require fit.across.places_per_character == 1
  require fit.across.places < fit.across.cells <= 2 * fit.across.places
  require fit.kept.has(column) and column + 1 < fit.across.cells
  require every other in fit.kept { other >= 0 and other != column - 1 and other != column + 1 }
  claim if fit.across.middle(column) returns place {
    0 <= place < fit.across.places
      and if fit.locate_column(place) returns shown { shown.cell == column }
  }

  prove every other in fit.kept {
    every place: Int {
      if is_first_place(fit.across, place, column) and is_first_place(fit.across, place, other) {
        other == column
      }
    }
  }
}
