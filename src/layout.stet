// Says where each cell of a hill goes in a picture of any size.
import ./grid { Spot }

// One direction of the picture. Its places are columns or half rows.
pub data Axis { cells: Size, places: Size, places_per_character: Int }
  where 1 <= places_per_character <= 2

pub data Layout { across: Axis, down: Axis }

// Fits a hill of this many cells to a picture of this many characters.
pub fn of(cells: (Size, Size), characters: (Size, Size)) -> Layout {
  Layout {
    across: Axis { cells: cells.0, places: characters.0, places_per_character: 1 },
    down: Axis { cells: cells.1, places: 2 * characters.1, places_per_character: 2 },
  }
}

pub fn Layout.is_enlarged(self) -> Bool {
  @across.places > @across.cells or @down.places > @down.cells
}

// Half a character. It shows the cell at `spot`, and is this many columns to the right of the
// middle of that cell's block, and this many half rows down from it.
pub data Patch { spot: Spot, right: Int = 0, down: Int = 0 }

pub fn Layout.patch_at(self, column: Size, half_row: Size) -> Patch {
  spot = Spot { x: @across.cell_at(column), y: @down.cell_at(half_row) }
  Patch { spot, right: column - @across.middle(spot.x), down: half_row - @down.middle(spot.y) }
}

// Cells are stretched one by one. Where there's no room for them all, they're left out a character
// at a time, so that the two cells of a character are still neighbors.
fn Axis.group(self) -> Int {
  if @places >= @cells { 1 } else { @places_per_character }
}

fn Axis.cell_at(self, place: Size) -> Int {
  group = @group()
  group * (place / group * @cells / @places) + place % group
}

// The first place that shows this cell. If the cell is left out, it's that of a later one.
pub fn Axis.start(self, cell: Int) -> Int {
  group = @group()
  group * (cell / group * @places).ceil_div(@cells) + cell % group
}

// If a block has a whole character to itself, its middle is in one.
pub fn Axis.middle(self, cell: Int) -> Int {
  start = @start(cell)
  if @places <= @cells { start } else { (start + @start(cell + 1) - 1) / 2 }
}

// Where there's room, each cell is one unbroken block. The blocks fill the picture in order, and
// differ in size by at most one place.
pub proof fn each_cell_is_one_block(axis: Axis, cell: Size, place: Size) {
  require cell < axis.cells <= axis.places and place < axis.places
  claim (axis.cell_at(place) == cell) == (axis.start(cell) <= place < axis.start(cell + 1))
  claim axis.start(0) == 0 and axis.start(axis.cells) == axis.places
  claim 1
    <= axis.places / axis.cells
    <= axis.start(cell + 1) - axis.start(cell)
    <= axis.places / axis.cells + 1
}

spec fn has_room(fit: Layout) -> Bool {
  0 < fit.across.cells <= fit.across.places and 0 < fit.down.cells <= fit.down.places
}

// Places are given as spots of the picture, in columns and half rows.
spec fn shows(fit: Layout, place: Spot, cell: Spot) -> Bool {
  0 <= place.x < fit.across.places
    and 0 <= place.y < fit.down.places
    and fit.patch_at(place.x, place.y).spot == cell
}

// The picture never joins two cells that are apart in the cave.
pub proof fn joins_only_neighbors(fit: Layout, here: Spot, there: Spot, a: Spot, b: Spot) {
  require has_room(fit) and grid.are_neighbors(here, there)
  require shows(fit, here, a) and shows(fit, there, b)
  claim a == b or grid.are_neighbors(a, b)
}
