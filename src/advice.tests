import ./sketch { at, hill_of }

test "it says that a crawl cuts a chamber off, and that a waterfall doesn't" {
  (gap, expected) = each(("#", Advice.connect), (".", Advice.age))
  land = hill_of("""
    #######.#### #
    #.....{gap}..... #
    #.....{gap}..... #
    #........... #
    #######.#### #
    #######.....~~
    """)
  world = cave.in_hill(land, at(7, 0), :light)
  expect world.current.has_brook(at(7, each(0..6)))
  expect for_cave(world, survey.of(world.land, world.current)) == expected
  expect not Advice.connect.words.contains("waterfall")
}
