import ./cave { Cave }
import ./cell { Cell }
import ./flow { Flow }
import ./sketch { at, wet_hill_of }

fn measured(drawing: Str) -> Measures {
  (land, current) = wet_hill_of(drawing)
  of(land, survey.of(land, current))
}

// A long passage with dripstones at its far end, and a waterfall that has this at its foot.
pub fn behind_a_waterfall(foot: Str) -> Text {
  """
    ooooooooooooooooooooooo
    ooooooooooooooooooooooo
    #####################oo
    #vvvvvvvv......w.....oo
    #..............{foot}.....oo
    #######################
    """
}

test "distance goes through a waterfall, but not through a sump" {
  expect measured(behind_a_waterfall("w")) == Measures { hall: 0, grotto: 6, trek: 20 }
  expect measured(behind_a_waterfall("W")) == Measures { hall: 0, grotto: 0, trek: 5 }
}

test "a second entrance spoils a grotto" {
  expect measured("""
    ooooooooooooooooooooooo
    ooooooooooooooooooooooo
    #.###################oo
    #vvvvvvvv............oo
    #....................oo
    #######################
    """)
    == Measures { hall: 0, grotto: 0, trek: 11 }
}

// A chamber that opens on the valley, with these for its two lowest rows.
pub fn chamber(upper: Str = "............", lower: Str = "............") -> Text {
  """
    ooooooooooooooo
    ooooooooooooooo
    #############oo
    #.......#####oo
    #............oo
    #............oo
    #{upper}oo
    #{lower}oo
    ###############
    """
}

test "a hall has no wet cell in it" {
  expect measured(chamber()) == Measures { hall: 48, grotto: 0, trek: 13 }
  expect measured(chamber(lower: ".......w....")).hall == 35
  expect measured(chamber(upper: ".....w......")).hall == 0
}

test "a gorge is no hall, and distance starts from it" {
  (left, trek) = each((".", 5), ("#", 8))
  expect measured("""
    oooooooooooooo
    oooooooooooooo
    #{left}......######
    #{left}......######
    #{left}...........#
    #{left}...........#
    ##############
    """)
    == Measures { hall: 0, grotto: 0, trek }
}

test "a hill with no way in measures nothing" {
  drawing = "oooooooooo\noooooooooo\n##########\n" + "#vvvvvvvv#\n".repeat(4)
  expect measured(drawing) == Measures { hall: 0, grotto: 0, trek: 0 }
}

test "a stain isn't part of the grotto" {
  (sketched, current) = wet_hill_of(behind_a_waterfall("w"))
  (stone, dripstones) = each((99_999, 5), (100_000, 6))
  var land = sketched
  land.cells.at(at(1, 3)) = Cell { kind: :stalactite, stone }
  expect of(land, survey.of(land, current)).grotto == dripstones
}

// The measures, worked out from the plain survey.
fn plain_measures(land: Hill, current: Flow) -> Measures {
  distances = survey.plain_survey(land, current)
  Measures {
    hall: hall.plain_area(distances),
    grotto: distances.count((spot, steps) => steps >= 15 and land.cell(spot).stone >= 100_000),
    trek: distances.values().max() else 0,
  }
}

test "they agree with plain versions all through a game" {
  set_time_limit(120s)
  var world = Cave.new(each(5, 11), 80, 42), seen = List<Measures>()
  for stream in 0..3 { world.move_stream(stream, -world.streams[stream]) }
  world.change_rain(2)
  for step in 1..=1000 {
    world.step()
    if step % 200 == 0 { world.lower_valley() }
    if step % 25 == 0 {
      plain = plain_measures(world.land, world.current)
      expect of(world.land, survey.of(world.land, world.current)) == plain
      seen.push(plain)
    }
  }

  expect seen.any(figures => figures.hall > 0 and figures.grotto > 0)
}
