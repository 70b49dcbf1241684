// Positions in the cross-section, and a rectangle that holds a value for each.

// x grows to the right, and y grows downward.
pub data Spot { x: Int, y: Int }

pub fn Spot.moved(self, right: Int, down: Int) -> Spot { Spot { x: @x + right, y: @y + down } }
pub fn Spot.above(self) -> Spot { @moved(0, -1) }
pub fn Spot.below(self) -> Spot { @moved(0, 1) }

// Whether two spots share a side.
pub spec fn are_neighbors(a: Spot, b: Spot) -> Bool {
  (a.x == b.x and (a.y == b.y + 1 or a.y == b.y - 1))
    or (a.y == b.y and (a.x == b.x + 1 or a.x == b.x - 1))
}

pub fn Spot.neighbors(self) -> [Spot; 4] {
  claim every other: Spot { result.has(other) == are_neighbors(self, other) }

  [@above(), @below(), @moved(-1, 0), @moved(1, 0)]
}

pub type Grid<T> { pub readonly columns: Size, pub readonly rows: Size, values: List<T> }
  claim @values.size == @columns * @rows

pub fn filled<T: Copy>(columns: Size, rows: Size, value: T) -> Grid<T> {
  claim result.columns == columns and result.rows == rows
  claim every spot: Spot {
    if result.has(spot) { identical(result.at(spot), value) }
  }

  Grid { columns, rows, values: List.filled(columns * rows, value) }
}

pub fn filled_by<T>(columns: Size, rows: Size, value_at: fn(Spot) -> T) -> Grid<T> {
  values = List.filled_by(columns * rows, i => value_at(Spot { x: i % columns, y: i / columns }))
  Grid { columns, rows, values }
}

pub fn Grid.has(self, spot: Spot) -> Bool { 0 <= spot.x < @columns and 0 <= spot.y < @rows }

pub fn Grid.at(self, spot: Spot) -> edit T {
  require @has(spot)

  @values[spot.y * @columns + spot.x]
}

// Every spot's value, once each.
pub spec fn Grid.items(self) -> [T] { @values }

// Every spot, row by row from the top.
pub fn Grid.spots(self) -> Spots {
  claim every spot: Spot { result.has(spot) == @has(spot) }

  Spots { columns: @columns, rows: @rows }
}

pub type Spots { columns: Size, rows: Size, x: Int = 0, y: Int = 0 }
  claim @y >= 0 and (0 <= @x < @columns or @columns == 0)

// Whether a spot is still to come.
pub spec fn Spots.has(self, spot: Spot) -> Bool {
  0 <= spot.x < @columns and spot.y < @rows and (spot.y > @y or (spot.y == @y and spot.x >= @x))
}

pub Spots is Iterator {
  fn next(edit self) -> Spot? {
    // Each spot comes just once.
    claim every other: Spot { (old self).has(other) == (@has(other) or result == other) }
    claim every other: Spot {
      if @has(other) { result is some(given) and given != other }
    }

    if @y >= @rows or @columns == 0 { return none }
    spot = Spot { x: @x, y: @y }
    (@x, @y) = if @x + 1 < @columns { (@x + 1, @y) } else { (0, @y + 1) }
    spot
  }
}

test "each spot has a value of its own" {
  var numbers = filled_by(3, 2, spot => 10 * spot.y + spot.x)
  numbers.at(Spot { x: 0, y: 1 }) = 99
  expect numbers.spots().map(spot => numbers.at(spot)) == [0, 1, 2, 99, 11, 12]
  expect not numbers.has(Spot { x: 3, y: 0 }) and not numbers.has(Spot { x: 0, y: -1 })
}
