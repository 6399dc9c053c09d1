// The game around the nights: which one is being played, and the best count for each.
import random { Rng }
import ./best { Best, never_falls }
import ./campaign { Number, Stage }
import ./drover
import ./memory
import ./night { Action, Night }
import ./question { Digit, Question }

pub type Page = rules | question | night | watching | ending

// Who drives the herd.
pub type Driver =
  | player               // from the night's first beat
  | drover(Action?)      // while the player watches, with the action that it played last
  | player_after_drover  // who took over part way, and so earns no best count

// A save is due from when the player ends a night until just before the screen is next painted.
pub type Save = due | worked | failed

pub type App {
  pub readonly stage: Stage,
  pub readonly night: Night,
  pub readonly driver: Driver = :player,
  // Whether the player has had an action in this night. A watched drive's actions aren't theirs.
  pub readonly has_player_acted: Bool = false,
  // How many cells of Apollo's journey the ending has drawn so far.
  pub readonly traced: Size = 1,
  pub readonly best: Best,
  pub readonly latest_save: Save = :worked,
  // Whether this run has set or raised a best count that no save has kept yet.
  pub readonly has_unsaved: Bool = false,
  // This is asked on the rules page.
  pub readonly question: Question? = none,
  is_reading_rules: Bool = true,
  seeds: Rng,
}
  // **A best count never falls.**
  claim every method { never_falls(old @best, @best) }

  // **Watching earns nothing.** Only the player's own action or the saved file changes a best
  // count.
  claim every method except [play, save, save_if_due] { identical(@best, old @best) }

  // **No best is lost without a word.** Once one is unsaved, only a save can make the game forget
  // that.
  claim every method except [play, save, save_if_due] { @has_unsaved == old @has_unsaved }

  // A night that can earn a best is one that the player has had from its first beat, and only they
  // move it on.
  claim every method except [play] {
    if @driver == :player {
      @night.beat == 0
        or (old @driver == :player and @stage == old @stage and identical(@night, old @night))
    }
  }

pub fn App.new(seed: u64) -> App {
  stage = Stage.of(1)
  App { stage, night: stage.begin(seed), best: Best.new(), seeds: random.new(seed) }
}

// Takes up the campaign where it was left. A save reads the saved counts, and shows in good time
// whether saving works.
pub fn App.resume(seed: u64) -> App {
  var app = App.new(seed)
  _ = app.save()
  stage = Stage.of(app.best.next_night())
  App { ..app, stage, night: stage.begin(seed) }
}

pub fn App.save(edit self, wait: Duration = memory.patience) -> memory.Outcome {
  claim last memory.exchange returned answer and answer == result
  claim @has_unsaved == (old @has_unsaved and not result.is_kept)

  outcome = memory.exchange(edit @best, wait)
  @latest_save = if outcome == :saved { :worked } else { :failed }
  if outcome.is_kept { @has_unsaved = false }
  outcome
}

pub fn App.save_if_due(edit self) {
  claim @has_unsaved == old @has_unsaved
    or (not @has_unsaved and any memory.exchange returned outcome { outcome.is_kept })

  if @latest_save == :due { _ = @save() }
}

pub fn App.page(self) -> Page {
  if @is_reading_rules {
    return if @question is none { :rules } else { :question }
  }

  if @night.is_over() { :ending } else if @driver is :drover(_) { :watching } else { :night }
}

pub fn App.open_rules(edit self) { @is_reading_rules = true }

pub fn App.close_rules(edit self) { @is_reading_rules = false }

pub fn App.open_question(edit self) { @question = Question.new() }

pub fn App.close_question(edit self) { @question = none }

pub fn App.type_digit(edit self, digit: Digit) {
  if edit @question is some(asked) { asked.type_digit(digit) }
}

pub fn App.erase_digit(edit self) {
  if edit @question is some(asked) { asked.erase() }
}

// Begins the night that has been typed, if there is one.
pub fn App.answer_question(edit self) {
  if edit @question is some(asked) and asked.answer() is some(number) { @begin(number) }
}

pub fn App.begin(edit self, number: Number) {
  @stage = Stage.of(number)
  @start(:player, @seeds.next())
}

// Begins this night again, as a win to watch.
pub fn App.watch(edit self) { @start(:drover(none), @stage.winning_seed()) }

fn App.start(edit self, driver: Driver, seed: u64) {
  @night = @stage.begin(seed)
  @driver = driver
  @has_player_acted = false
  @traced = 1
  @question = none
  @is_reading_rules = false
}

// After the last night come the rules, which list the best counts.
pub fn App.go_on(edit self) {
  next = Number.of(@stage.number() + 1)
  @begin(next else 1)
  @is_reading_rules = next is none
}

pub fn App.play(edit self, action: Action) {
  claim @stage == old @stage and @driver == old @driver
  claim if @driver is :drover(_) { identical(self, old self) }

  // **The rules are the same after taking over.** The night gets just what the action does to it.
  claim if @driver is not :drover(_) and not (old @night).is_over() {
    if played(old @night, action) returns after { identical(@night, after) }
  }

  // **Finishing what the drover began earns nothing.**
  claim if @driver != :player { identical(@best, old @best) }

  // **A new best is what the player hid,** on the night that this action ended.
  claim every number: Number {
    if @best.counts.get(number) != (old @best).counts.get(number) {
      number == @stage.number()
        and @night.is_over()
        and @best.counts.get(number) == some(@night.herd.count(:hidden))
    }
  }

  // Each new best is unsaved, and nothing else is.
  claim @has_unsaved
    == (old @has_unsaved
      or @best.counts.get(@stage.number()) != (old @best).counts.get(@stage.number()))

  // **No finished night goes uncounted,** if the player has had it from its first beat.
  claim if @driver == :player and @night.is_over() and not (old @night).is_over() {
    @latest_save == :due
      and @best.counts.get(@stage.number()) is some(kept)
      and kept >= @night.herd.count(:hidden)
  }

  if @driver is :drover(_) or @night.is_over() { return }
  @has_player_acted = true
  @night.play(action)
  if not @night.is_over() { return }
  @latest_save = :due
  (number, hidden) = (@stage.number(), @night.herd.count(:hidden))
  if @driver == :player and @best.is_beaten_by(number, hidden) {
    @best.raise(number, hidden)
    @has_unsaved = true
  }
}

// Plays the next action of the drive that's being watched.
pub fn App.watch_on(edit self) {
  // **The drive obeys the player's rules.** It's just what the named action does to the night.
  claim if old @driver is :drover(_) and not (old @night).is_over() {
    @driver is :drover(some(action))
      and if played(old @night, action) returns after { identical(@night, after) }
  }

  // It never moves a night that the player has, so there's no handing one back.
  claim if old @driver is not :drover(_) { identical(self, old self) }

  if @driver is not :drover(_) or @night.is_over() { return }
  action = drover.next_action(@night, @stage.good_plan())
  @night.play(action)
  @driver = :drover(action)
}

// Hands the drive that's being watched to the player, just where it has got to.
pub fn App.take_over(edit self) {
  // **Taking over changes nothing on the board, and takes no time.**
  claim identical(@night, old @night) and @stage == old @stage

  // It always works while a drive is being watched, and does nothing anywhere else.
  claim if (old self).page() == :watching { @page() == :night } else { identical(self, old self) }

  // A player who has had no help can still earn a best.
  claim if (old self).page() == :watching and @night.beat == 0 { @driver == :player }

  if @page() != :watching { return }
  @driver = if @night.beat == 0 { :player } else { :player_after_drover }
}

// Only claims use this.
fn played(take night: Night, action: Action) -> Night {
  night.play(action)
  night
}

pub fn App.is_tracing(self) -> Bool { @traced < @night.apollo.journey.size }

pub fn App.trace_on(edit self) {
  if @is_tracing() { @traced += 1 }
}
