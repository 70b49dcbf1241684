import random
import ./sketch { at }

// The cells of a rectangle.
fn block(left: Int, top: Int, width: Int, height: Int) -> List<Spot> {
  List.filled_by(width * height, i => at(left + i % width, top + i / width))
}

fn counting(spots: [Spot]) -> Map<Spot, Int> { Map.of(spots, spot => (spot, 0)) }

test "a hall is at least 7 m wide and 4 m tall" {
  (width, height) = (each(1, 4, 6, 7, 30), each(1, 3, 4, 7, 30))
  hall = Hall { corner: at(2, 5), width, height }
  expect largest(counting(block(2, 5, width, height)))
    == if width >= 7 and height >= 4 { hall } else { none }
}

test "a larger rectangle that's too low or too narrow doesn't hide a hall" {
  spots = block(0, 0, 7, 4) + block(0, 0, 40, 3) + block(0, 0, 6, 40)
  expect largest(counting(spots)) == Hall { corner: at(0, 0), width: 7, height: 4 }
}

test "a hall can be as wide or as tall as the largest hill" {
  expect largest(counting(block(0, 0, 400, each(4, 20))))?.width == 400
  expect largest(counting(block(0, 0, 7, 200)))?.height == 200
}

// The hall's area, found slowly by trying every rectangle at every corner.
pub fn plain_area(counted: Map<Spot, Int>) -> Int {
  var most = 0
  for corner, _ in counted {
    var width = 7
    while block(corner.x, corner.y, width, 4).all(spot => counted.has(spot)) {
      var height = 4
      while block(corner.x, corner.y + height, width, 1).all(spot => counted.has(spot)) {
        height += 1
      }

      most = max(most, width * height)
      width += 1
    }
  }

  most
}

test "it agrees with a plain search, whatever is in the way and in any order" {
  var areas = Set<Int>()
  for seed in 0..200 {
    var rng = random.new(seed)
    stony = 0.12 * rng.float()
    var spots = block(0, 0, 16, 10).filter(_ => not rng.chance(stony))
    rng.shuffle(edit spots)
    counted = counting(spots)
    found = largest(counted)
    expect (found?.area() else 0) == plain_area(counted)
    areas.add(plain_area(counted))
    if found is some(hall) {
      expect hall.cells() == Set.of(block(hall.corner.x, hall.corner.y, hall.width, hall.height))
      expect hall.cells().all(spot => counted.has(spot))
    }
  }

  expect areas.has(0) and areas.size > 20
}
