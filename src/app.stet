// The state of a game, and what the player can do to it.
import ./cave { Cave, Stream }
import ./commission { Commission, Standing }
import ./geology
import ./marks { Marks, Subject }
import ./measures
import ./survey { Survey }

// The steps that pass in each tick of the clock.
pub table Speed | steps: Size {
  normal        | 1
  fast          | 5
}

// Time stands still during the survey, while the surveyor's light spreads from the entrances.
pub type Mode = growing | surveying(steps_lit: Size)

const steps_lit_per_tick = 4

pub type App {
  pub readonly seed: u32,
  pub readonly world: Cave,
  // This is made again after every change to the world.
  pub readonly findings: Survey,
  // The world just before each lowering of the valley, oldest first. They're frozen because the
  // screen copies the whole game for every key and tick.
  pub readonly before_lowerings: List<Frozen<Cave>> = [],
  // It's none unless this cave began as a commission. A result stays here when play carries on.
  pub readonly commission: Commission? = none,
  // A commission explains itself until the first key.
  pub readonly is_briefing: Bool = false,
  pub readonly mode: Mode = :growing,
  // What the survey is pointing out.
  pub readonly marked: Marks? = none,
  // The stream that the arrow keys move.
  pub readonly selected: Stream = 0,
  pub readonly speed: Speed = :normal,
  pub readonly is_paused: Bool = false,
  // This drives the animation.
  pub readonly ticks: Size = 0,
}
  claim @findings == survey.of(@world.land, @world.current)
  // A result never changes, and free play never becomes a commission.
  claim every method {
    (old @commission) is some(:unfinished) or @commission == old @commission
  }
  // No key decides a commission.
  claim every method except [tick, step_and_judge] { @commission == old @commission }
  // Nothing that happens in between disturbs what there is to go back to.
  claim every method except [lower_valley, undo_lowering] {
    identical(@before_lowerings, old @before_lowerings)
  }

// The hill is made to fill a picture of this many characters. If that's outside the sizes that a
// hill can have, the nearest size is stretched to fit.
pub fn App.new(seed: u32, columns: Int, rows: Int) -> App {
  world = Cave.new(
    seed,
    columns.clamp(geology.min_columns, geology.max_columns),
    (2 * rows).clamp(geology.min_rows, geology.max_rows),
  )

  findings = survey.of(world.land, world.current)
  App { seed, world, findings }
}

// Its hill is the one that a window of 80 by 24 gives, so that players can compare results.
pub fn App.new_commission(seed: u32) -> App {
  App { ..App.new(seed, 80, 21), commission: :unfinished, is_briefing: true, is_paused: true }
}

// A new game of the same kind as this one. Free play fills a picture of this many characters.
pub fn App.in_next_hill(self, columns: Int, rows: Int) -> App {
  next = @seed +% 1
  if @commission is none { App.new(next, columns, rows) } else { App.new_commission(next) }
}

pub fn App.is_being_judged(self) -> Bool { @commission is some(:unfinished) }

pub fn App.standing(self) -> Standing {
  Standing { year: @world.years, figures: measures.of(@world.land, @findings), rain: @world.rain }
}

pub fn App.change_world(edit self, change: fn(edit Cave)) {
  change(edit @world)
  @findings = survey.of(@world.land, @world.current)
  @marked = none
}

pub fn App.move_selected(edit self, by_sinks: Int) {
  stream = @selected
  @change_world((edit world) => world.move_stream(stream, by_sinks))
}

pub fn App.change_rain(edit self, by_grades: Int) {
  @change_world((edit world) => world.change_rain(by_grades))
}

pub fn App.lower_valley(edit self) {
  // It's one step to take back if the river fell, and otherwise none.
  claim if @world.land.river_row == old @world.land.river_row {
    identical(self, old self)
  } else {
    identical(@before_lowerings, old @before_lowerings + [Frozen.of(old @world)])
  }

  if not @world.land.can_lower_valley() { return }
  @before_lowerings.push(Frozen.of(@world))
  @change_world((edit world) => world.lower_valley())
}

// Goes back to just before the valley was last lowered, and pauses. A commission's result stays.
pub fn App.undo_lowering(edit self) {
  spec steps = old @before_lowerings
  claim if steps.is_empty() {
    identical(self, old self)
  } else {
    identical(@world, steps[steps.size - 1].value)
      and identical(@before_lowerings, steps[..steps.size - 1])
      and @is_paused
  }

  claim @speed == old @speed and @selected == old @selected

  earlier = @before_lowerings.pop() else return
  @change_world((edit world) => { world = earlier.value })
  @is_paused = true
}

// Whatever is done to the world after the valley is lowered, undoing leaves no trace of either.
pub fn undoing_leaves_no_trace(take game: App, meddle: fn(edit Cave)) -> ProofOnly<Bool> {
  claim result

  spec before = game.world
  can_lower = game.world.land.can_lower_valley()
  game.lower_valley()
  game.change_world(meddle)
  game.tick()
  game.undo_lowering()
  proof_only(if can_lower { identical(game.world, before) })
}

pub fn App.tick(edit self) {
  // If time passes in a commission, it has been judged on the cave as the tick leaves it.
  claim if (old @commission) is some(:unfinished) and @world.years != old @world.years {
    @commission == commission.judge(@standing())
  }

  claim if @commission != old @commission {
    @world.years > old @world.years and @mode is :surveying(_) and @is_paused
  }

  if @mode is :surveying(steps_lit) {
    @mode = :surveying(steps_lit + steps_lit_per_tick)
  } else if not @is_paused {
    @ticks += 1
    steps = @speed.steps
    if @is_being_judged() {
      for _ in 0..steps {
        if @is_being_judged() { @step_and_judge() }
      }
    } else {
      @change_world((edit world) => for _ in 0..steps { world.step() })
    }
  }
}

// A result stops time and opens the survey. The game is still paused when the player comes back.
fn App.step_and_judge(edit self) {
  proved require @commission is some(:unfinished)
  claim @world.years == old @world.years + 10 and @commission == commission.judge(@standing())
  claim @commission is some(:unfinished) or (@mode is :surveying(_) and @is_paused)

  @change_world((edit world) => world.step())
  @commission = commission.judge(@standing())
  if not @is_being_judged() {
    @is_paused = true
    @start_survey()
  }
}

pub fn App.end_briefing(edit self) { @is_briefing = false }
pub fn App.select(edit self, stream: Stream) { @selected = stream }
pub fn App.select_next(edit self) { @selected = (@selected + 1) % cave.stream_count }
pub fn App.toggle_pause(edit self) { @is_paused = not @is_paused }

pub fn App.toggle_speed(edit self) {
  @speed = if @speed is :fast { :normal } else { :fast }
}

pub fn App.start_survey(edit self) { @mode = :surveying(0) }
pub fn App.resume(edit self) { (@mode, @marked) = (:growing, none) }

// Marks each subject in turn, and then nothing.
pub fn App.mark_next(edit self) {
  next = if @marked is some(shown) { Int(shown.subject) + 1 } else { 0 }
  @marked =
    Subject.all.get(next).map(subject => marks.of(subject, @world.land, @world.current, @findings))
}
