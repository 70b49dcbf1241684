import random
import ./measures { Measures }

// Lets time run to this year, or until a survey opens.
pub fn run_to(edit game: App, year: Int) {
  if game.is_paused { game.toggle_pause() }
  while game.world.years < year and game.mode is :growing { game.tick() }
}

// Moves all three streams to one crack, counting from 0 at the left.
fn App.steer_to(edit self, sink: Int) {
  for stream in 0..3 {
    @change_world((edit world) => world.move_stream(stream, sink - world.streams[stream]))
  }
}

fn App.choose_rain(edit self, rain: cave.Rain) {
  @change_world((edit world) => world.change_rain(Int(rain) - Int(world.rain)))
}

fn App.lower_often(edit self, times: Int) {
  for _ in 0..times { @lower_valley() }
}

// Plays hill 11 as far as its last key, which wins it in year 7,530.
fn App.play_for_gold(edit self) {
  @steer_to(0)
  @choose_rain(:monsoon)
  @lower_often(2)
  run_to(edit self, 5000)
  @lower_often(4)
}

const golden = Standing {
  year: 7530,
  figures: Measures { hall: 200, grotto: 39, trek: 56 },
  rain: :monsoon,
}

test "a commission starts paused in year 0" {
  var game = App.new_commission(1)
  game.tick()
  expect game.is_paused and game.world.years == 0 and game.order == :unfinished
}

test "time stops in the very year of a win, at either speed" {
  set_time_limit(120s)
  var game = App.new_commission(11)
  if each(false, true) { game.toggle_speed() }
  game.play_for_gold()
  if game.speed is :normal {
    run_to(edit game, 7520)
    expect game.standing().figures == Measures { hall: 175, grotto: 39, trek: 56 }
  }

  run_to(edit game, 20_000)
  for _ in 0..3 { game.tick() }
  expect game.order == :won(:gold, golden) and game.world.years == 7530
  expect game.mode is :surveying(_) and game.findings.walkable.size == 583
}

test "a later win is silver" {
  set_time_limit(120s)
  var game = App.new_commission(5)
  game.steer_to(0)
  game.choose_rain(:heavy)
  run_to(edit game, 5000)
  game.lower_often(4)
  run_to(edit game, 11_000)
  game.lower_often(2)
  run_to(edit game, 20_000)
  figures = Measures { hall: 204, grotto: 31, trek: 67 }
  expect game.order == :won(:silver, Standing { year: 13_200, figures, rain: :heavy })
}

test "a hill that's left alone loses in year 20,000, and is the cave that free play grows" {
  set_time_limit(120s)
  var game = App.new_commission(1), free = App.new(1, 80, 21)
  run_to(edit game, 30_000)
  figures = Measures { hall: 84, grotto: 1, trek: 20 }
  expect game.order == :lost(Standing { year: 20_000, figures, rain: :steady })

  free.toggle_speed()
  run_to(edit free, 20_000)
  expect free.world.land == game.world.land and free.order is none and free.mode is :growing
}

test "whatever the speed, pauses and surveys, it's won in the first year that meets the goals" {
  set_time_limit(120s)

  // Free play, looked at every ten years, says which year that is.
  var free = App.new(11, 80, 21)
  free.play_for_gold()
  loop {
    free.tick()
    figures = free.standing().figures
    if figures.hall >= 200 and figures.grotto >= 25 and figures.trek >= 45 { break }
  }

  var before = App.new_commission(11)
  before.play_for_gold()
  run_to(edit before, 7300)
  for seed in 0..30 {
    var game = copy before, rng = random.new(seed)
    while game.is_being_judged() {
      match rng.below(8) {
        0 => game.toggle_speed()
        1 => game.toggle_pause()
        2 => if game.mode is :growing { game.start_survey() } else { game.resume() }
        3 => if game.mode is :surveying(_) { game.mark_next() }
        else => game.tick()
      }
    }

    expect game.order == :won(:gold, free.standing()) and game.world.land == free.world.land
  }
}
