import random
import ./cave { Action, act }
import ./hill { Hill }
import ./measures { Measures }

// Lets time run to this year, or until a survey opens.
pub fn run_to(edit game: App, year: Int) {
  if game.is_paused { game.toggle_pause() }
  while game.world.years < year and game.mode is :growing { game.tick() }
}

// Moves all three streams to one crack, counting from 0 at the left.
fn App.steer_to(edit self, sink: Int) {
  for stream in 0..3 {
    @change_world((edit world) => world.move_stream(stream, sink - world.streams[stream]))
  }
}

pub fn choose_rain(edit game: App, rain: cave.Rain) {
  game.change_rain(Int(rain) - Int(game.world.rain))
}

fn App.lower_often(edit self, times: Int) {
  for _ in 0..times { @lower_valley() }
}

// Plays hill 11 as far as its last key, which wins it in year 7,530.
fn App.play_for_gold(edit self) {
  @steer_to(0)
  choose_rain(edit self, :monsoon)
  @lower_often(2)
  run_to(edit self, 5000)
  @lower_often(4)
}

const golden = Standing {
  year: 7530,
  figures: Measures { hall: 200, grotto: 39, trek: 56 },
  rain: :monsoon,
}

test "a commission starts paused in year 0" {
  var game = App.new_commission(1)
  game.tick()
  expect game.is_paused and game.world.years == 0 and game.commission == :unfinished
}

test "time stops in the very year of a win, at either speed" {
  set_time_limit(120s)
  var game = App.new_commission(11)
  if each(false, true) { game.toggle_speed() }
  game.play_for_gold()
  if game.speed is :normal {
    run_to(edit game, 7520)
    expect game.standing().figures == Measures { hall: 175, grotto: 39, trek: 56 }
  }

  run_to(edit game, 20_000)
  for _ in 0..3 { game.tick() }
  expect game.commission == :won(:gold, golden) and game.world.years == 7530
  expect game.mode is :surveying(_) and game.findings.walkable.size == 583
}

test "a later win is silver" {
  set_time_limit(120s)
  var game = App.new_commission(5)
  game.steer_to(0)
  choose_rain(edit game, :heavy)
  run_to(edit game, 5000)
  game.lower_often(4)
  run_to(edit game, 11_000)
  game.lower_often(2)
  run_to(edit game, 20_000)
  figures = Measures { hall: 204, grotto: 31, trek: 67 }
  expect game.commission == :won(:silver, Standing { year: 13_200, figures, rain: :heavy })
}

test "a hill that's left alone loses in year 20,000, and is the cave that free play grows" {
  set_time_limit(120s)
  var game = App.new_commission(1), free = App.new(1, 80, 21)
  run_to(edit game, 30_000)
  figures = Measures { hall: 84, grotto: 1, trek: 20 }
  expect game.commission == :lost(Standing { year: 20_000, figures, rain: :steady })

  free.toggle_speed()
  run_to(edit free, 20_000)
  expect free.world.land == game.world.land and free.commission is none and free.mode is :growing
}

test "whatever the speed, pauses and surveys, it's won in the first year that meets the goals" {
  set_time_limit(120s)

  // Free play, looked at every ten years, says which year that is.
  var free = App.new(11, 80, 21)
  free.play_for_gold()
  loop {
    free.tick()
    figures = free.standing().figures
    if figures.hall >= 200 and figures.grotto >= 25 and figures.trek >= 45 { break }
  }

  var before = App.new_commission(11)
  before.play_for_gold()
  run_to(edit before, 7300)
  for seed in 0..30 {
    var game = copy before, rng = random.new(seed)
    while game.is_being_judged() {
      match rng.below(8) {
        0 => game.toggle_speed()
        1 => game.toggle_pause()
        2 => if game.mode is :growing { game.start_survey() } else { game.resume() }
        3 => if game.mode is :surveying(_) { game.mark_next() }
        else => game.tick()
      }
    }

    expect game.commission == :won(:gold, free.standing()) and game.world.land == free.world.land
  }
}

// The plain version of u, which forgets the last v that moved the river, and all that came after.
fn forget_a_lowering(edit actions: List<Action>, start: Cave) {
  var world = copy start, kept = actions.size
  for at, action in actions {
    river_row = world.land.river_row
    act(edit world, action)
    if world.land.river_row != river_row { kept = at }
  }

  actions.truncate(kept)
}

fn parts_of(world: Cave) -> (Hill, [Size; 3], cave.Rain, Int, Size) {
  (world.land, world.streams, world.rain, world.years, world.roof_falls)
}

test "after any controls, the cave is the one that grows without those that u took back" {
  set_time_limit(120s)

  // This cave has chambers wide enough for their roofs to fall, which they do by chance.
  var first = App.new(2, 40, 14), roof_falls = 0
  first.steer_to(0)
  choose_rain(edit first, :monsoon)
  run_to(edit first, 5000)
  for seed in 0..12 {
    var game = copy first, actions = List<Action>(), rng = random.new(seed)
    for _ in 0..40 {
      way = rng.below(2) == 1
      action: Action = match rng.below(10) {
        0 | 1 => {
          game.undo_lowering()
          forget_a_lowering(edit actions, first.world)
          continue
        }
        2..=4 => :lower
        5 => :rain(way)
        6 => :move(rng.below(3), way)
        else => :wait
      }

      actions.push(action)
      if action is :lower {
        game.lower_valley()
      } else {
        game.change_world((edit world) => act(edit world, action))
      }
    }

    var plain = copy first.world
    for action in actions { act(edit plain, action) }
    expect parts_of(game.world) == parts_of(plain)
    roof_falls += plain.roof_falls - first.world.roof_falls
  }

  expect roof_falls > 0
}
