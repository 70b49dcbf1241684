// The largest room among the cells that a survey counts.
import ./grid { Spot }

pub const min_width = 7
pub const min_height = 4

// The corner is at the top left.
pub data Hall { corner: Spot, width: Int, height: Int }

pub fn Hall.area(self) -> Int { @width * @height }

pub fn Hall.cells(self) -> Set<Spot> {
  var cells = Set<Spot>()
  for down in 0..@height {
    for right in 0..@width { cells.add(@corner.moved(right, down)) }
  }

  cells
}

// It's none if no rectangle of these cells is large enough.
pub fn largest(counted: Map<Spot, Int>) -> Hall? {
  widths = widths_of(counted)
  var best: Hall? = none
  for corner, _ in counted { best = larger(best, largest_from(widths, corner)) }

  best
}

fn larger(first: Hall?, second: Hall?) -> Hall? {
  if second is some(hall) and hall.area() > (first?.area() else 0) { second } else { first }
}

// The largest hall with this corner. At each height, it's as wide as its narrowest row allows.
fn largest_from(widths: Map<Spot, Int>, corner: Spot) -> Hall? {
  var best: Hall? = none, width = widths[corner], height = 1
  while width >= min_width {
    if height >= min_height { best = larger(best, Hall { corner, width, height }) }
    width = min(width, widths.get(corner.moved(0, height)) else 0)
    height += 1
  }

  best
}

// For each cell, how many there are side by side, from it to the right.
fn widths_of(counted: Map<Spot, Int>) -> Map<Spot, Int> {
  var widths = Map<Spot, Int>()
  for start, _ in counted {
    if widths.has(start) { continue }
    var width = 1
    while counted.has(start.moved(width, 0)) { width += 1 }
    for right in 0..width { widths[start.moved(right, 0)] = width - right }
  }

  widths
}
