// The largest room among the cells that a survey counts.
import ./grid { Spot }

pub const min_width = 7
pub const min_height = 4

// The corner is at the top left.
pub data Hall { corner: Spot, width: Int, height: Int }

// The rule.

// A rectangle may reach further than any Spot does.
spec fn counts(counted: Map<Spot, Int>, x: Int, y: Int) -> Bool {
  Int.min_value() <= x <= Int.max_value()
    and Int.min_value() <= y <= Int.max_value()
    and counted.has(Spot { x, y })
}

// This many cells all count, from `left` to the right.
spec fn is_row(counted: Map<Spot, Int>, left: Int, y: Int, width: Int) -> Bool {
  every x in left..left + width { counts(counted, x, y) }
}

spec fn is_filled(counted: Map<Spot, Int>, corner: Spot, width: Int, height: Int) -> Bool {
  every y in corner.y..corner.y + height { is_row(counted, corner.x, y, width) }
}

pub spec fn is_hall(counted: Map<Spot, Int>, hall: Hall) -> Bool {
  hall.width >= 7 and hall.height >= 4 and is_filled(counted, hall.corner, hall.width, hall.height)
}

pub spec fn area_of(found: Hall?) -> Int {
  if found is some(hall) { hall.width * hall.height } else { 0 }
}

pub spec fn is_largest(counted: Map<Spot, Int>, found: Hall?) -> Bool {
  (if found is some(hall) { is_hall(counted, hall) }) and every other: Hall {
    if is_hall(counted, other) { area_of(other) <= area_of(found) }
  }
}

// The search.

pub fn Hall.area(self) -> Int { @width * @height }

pub fn Hall.cells(self) -> Set<Spot> {
  var cells = Set<Spot>()
  for down in 0..@height {
    for right in 0..@width { cells.add(@corner.moved(right, down)) }
  }

  cells
}

// It's none if no rectangle of these cells is large enough.
pub fn largest(counted: Map<Spot, Int>) -> Hall? {
  claim is_largest(counted, result)

  widths = widths_of(counted)
  var best: Hall? = none
  for corner, _ in counted {
    invariant if best is some(hall) { is_hall(counted, hall) }
    invariant every other: Hall {
      if is_hall(counted, other) and not _rest.has(other.corner) { area_of(other) <= area_of(best) }
    }

    best = larger(best, largest_from(counted, widths, corner))
  }

  best
}

fn larger(first: Hall?, second: Hall?) -> Hall? {
  claim result
    == if area_of(second) > area_of(first) and second is not none { second } else { first }

  if second is some(hall) and hall.area() > (first?.area() else 0) { second } else { first }
}

// The largest hall with this corner. At each height, it's as wide as its narrowest row allows.
fn largest_from(counted: Map<Spot, Int>, widths: Map<Spot, Int>, corner: Spot) -> Hall? {
  proved require are_widths(counted, widths)
  claim if result is some(hall) { is_hall(counted, hall) }
  claim every other: Hall {
    if is_hall(counted, other) and other.corner == corner { area_of(other) <= area_of(result) }
  }

  var best: Hall? = none, width = widths[corner], height = 1
  while width >= min_width {
    invariant height >= 1 and is_filled(counted, corner, width, height)
    invariant every other: Hall {
      if is_hall(counted, other) and other.corner == corner {
        if other.height < height { area_of(other) <= area_of(best) } else { other.width <= width }
      }
    }

    if height >= min_height { best = larger(best, Hall { corner, width, height }) }
    width = min(width, width_at(counted, widths, corner.moved(0, height)))
    height += 1
  }

  best
}

fn width_at(counted: Map<Spot, Int>, widths: Map<Spot, Int>, start: Spot) -> Int {
  proved require are_widths(counted, widths)
  claim is_row(counted, start.x, start.y, result)
  claim every width: Int {
    if is_row(counted, start.x, start.y, width) { width <= result }
  }

  widths.get(start) else 0
}

spec fn is_width(counted: Map<Spot, Int>, start: Spot, width: Int) -> Bool {
  width > 0
    and is_row(counted, start.x, start.y, width)
    and not counts(counted, start.x + width, start.y)
}

spec fn are_widths(counted: Map<Spot, Int>, widths: Map<Spot, Int>) -> Bool {
  (every spot, _ in counted { widths.has(spot) })
    and every spot, width in widths { is_width(counted, spot, width) }
}

// For each cell, how many there are side by side, from it to the right.
fn widths_of(counted: Map<Spot, Int>) -> Map<Spot, Int> {
  claim are_widths(counted, result)

  var widths = Map<Spot, Int>()
  for start, _ in counted {
    invariant every spot, width in widths { is_width(counted, spot, width) }

    if widths.has(start) { continue }
    var width = 1
    while counted.has(start.moved(width, 0)) {
      invariant width > 0 and is_row(counted, start.x, start.y, width)

      width += 1
    }

    spec before = widths
    for right in 0..width {
      invariant every spot, _ in before { widths.has(spot) }
      invariant right == 0 or widths.has(start)

      widths[start.moved(right, 0)] = width - right
    }
  }

  widths
}
