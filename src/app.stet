// The game around the nights: which one is being played, and the best count for each.
import random { Rng }
import ./campaign { Number, Stage }
import ./night { Action, Night }
import ./question { Question }

pub type Page = rules | question | night | ending

pub type App {
  pub readonly stage: Stage,
  pub readonly night: Night,
  // How many cells of Apollo's journey the ending has drawn so far.
  pub readonly traced: Size = 1,
  // The most cattle hidden on each night that has been finished.
  pub readonly best: Map<Number, Size> = Map(),
  // This is asked on the rules page.
  pub question: Question? = none,
  is_reading_rules: Bool = true,
  seeds: Rng,
}

pub fn App.new(seed: u64) -> App {
  stage = Stage.of(1)
  App { stage, night: stage.begin(seed), seeds: random.new(seed) }
}

pub fn App.page(self) -> Page {
  if @is_reading_rules {
    return if @question is none { :rules } else { :question }
  }

  if @night.is_over() { :ending } else { :night }
}

pub fn App.open_rules(edit self) { @is_reading_rules = true }

pub fn App.close_rules(edit self) { @is_reading_rules = false }

pub fn App.begin(edit self, number: Number) {
  @stage = Stage.of(number)
  @night = @stage.begin(@seeds.next())
  @traced = 1
  @question = none
  @is_reading_rules = false
}

// After the last night come the rules, which list the best counts.
pub fn App.go_on(edit self) {
  next = Number.of(@stage.number() + 1)
  @begin(next else 1)
  @is_reading_rules = next is none
}

pub fn App.play(edit self, action: Action) {
  @night.play(action)
  if @night.is_over() {
    edit best = @best.get_or_insert(@stage.number(), 0)
    best = max(best, @night.herd.count(:hidden))
  }
}

pub fn App.is_tracing(self) -> Bool { @traced < @night.apollo.journey.size }

pub fn App.trace_on(edit self) {
  if @is_tracing() { @traced += 1 }
}
