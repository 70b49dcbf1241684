import ./measures { behind_a_waterfall, chamber }
import ./sketch { at, sides, wet_hill_of }

fn marks_in(drawing: Str, subject: Subject) -> Marks {
  (land, current) = wet_hill_of(drawing)
  of(subject, land, current, survey.of(land, current))
}

fn cells_in(left: Int, right: Int, top: Int, bottom: Int) -> Set<Spot> {
  var cells = Set<Spot>()
  for y in top..=bottom {
    for x in left..=right { cells.add(at(x, y)) }
  }

  cells
}

test "the hall is marked whole" {
  expect marks_in(chamber(), :hall)
    == Marks { subject: :hall, cells: cells_in(1, 12, 4, 7), figure: 48 }
  expect marks_in(chamber(lower: ".......w...."), :hall).cells == cells_in(1, 7, 3, 7)
}

test "only the dripstones that are far enough in are marked" {
  marks = marks_in(behind_a_waterfall("w"), :grotto)
  expect (marks.cells, marks.figure) == (cells_in(1, 6, 3, 3), 6)
}

test "the marked route wades through a waterfall" {
  marks = marks_in(behind_a_waterfall("w"), :trek)
  expect (marks.cells, marks.figure) == (cells_in(1, 21, 3, 4), 20)
}

test "the dry cells behind a sump are marked as cut off" {
  marks = marks_in(behind_a_waterfall("W"), :cut_off)
  expect (marks.cells, marks.figure) == (cells_in(1, 14, 3, 4), 28)
}

test "with no cave, nothing is marked and each figure is 0" {
  subject = each(Subject.all)
  expect marks_in("ooo\nooo\n###", subject) == Marks { subject, cells: Set(), figure: 0 }
}

test "a trek of 0 m still has a route, if a cell counts" {
  marks = marks_in("ooo\nooo\n#.#\n###", :trek)
  expect (marks.cells, marks.figure) == (cells_in(1, 1, 1, 2), 0)
}

test "in hills of any shape, the route can be walked, and is the shortest to a farthest cell" {
  var lengths = Set<Int>()
  for seed in 0..200 {
    (land, current) = survey.worn_hill(seed)
    (found, distances) = (survey.of(land, current), survey.plain_survey(land, current))
    stops = trek_route(land, current, found)
    expect stops.is_empty() == distances.is_empty()
    trek = distances.values().max() else continue
    outside = survey.plain_outside(land)
    expect stops.size == trek + 1 and (outside.has(stops[0]) or outside.has(stops[0].above()))
    expect stops.all(feet => survey.has_headroom(land, current, outside, feet))
    expect every i in 1..stops.size { sides(stops[i - 1]).has(stops[i]) }
    expect distances.get(stops[trek]) == trek or distances.get(stops[trek].above()) == trek

    body = Set.of(stops + stops.map(feet => at(feet.x, feet.y - 1)))
    expect of(:trek, land, current, found) == Marks { subject: :trek, cells: body, figure: trek }
    lengths.add(trek)
  }

  expect lengths.size > 10
}

test "in hills of any shape, the dry cells of the cave are either counted or marked as cut off" {
  for seed in 0..200 {
    (land, current) = survey.worn_hill(seed)
    (outside, counted) = (survey.plain_outside(land), survey.plain_survey(land, current))
    left_out = land.cells.spots().filter(spot => {
      land.cell(spot).is_open()
        and not current.is_wet(spot)
        and not outside.has(spot)
        and not counted.has(spot)
    })

    marks = of(:cut_off, land, current, survey.of(land, current))
    expect (marks.cells, marks.figure) == (Set.of(left_out), left_out.size)
  }
}
