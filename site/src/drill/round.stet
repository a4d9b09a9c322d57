// A round is a painter's work on one job, from the first scoop to the coat that stays on the wall.
import json { Json }
import ../paint/miss { Miss }
import ../paint/pigment { Can }
import ../paint/recipe { Recipe, tally }
import ./fault { Fault, faults_in, overdone_paint }
import ./job { Job }

// After a call that `missed`, the painter can go back to mixing, or have the coat `left` as it is.
pub type Stage = mixing | missed | matched | left

pub type Attempt = called(Recipe) | dumped(Recipe)

pub type Round {
  pub readonly job: Job,
  pub readonly added: List<Can> = [],
  pub readonly attempts: List<Attempt> = [],
  pub readonly stage: Stage = :mixing,
} where job.start.total() + added.size <= job.size.scoops
  // A verdict is always true of the paint that's in the bucket now.
  claim if @stage != :mixing {
    (@stage == :matched) == @job.target.accepts(@job.start.plus(tally(@added)))
  }

  // It's also the verdict on the latest call, which is the one that the gauges show. So a round
  // can't end without a call.
  claim if @stage != :mixing {
    @attempts.last() == some(:called(@job.start.plus(tally(@added))))
  }

pub Round is Json

pub fn Round.new(job: Job) -> Round { Round { job } }

// All that's in the bucket.
pub fn Round.mix(self) -> Recipe { @job.start.plus(tally(@added)) }

pub fn Round.room(self) -> Int { @job.size.scoops - @job.start.total() - @added.size }

pub fn Round.is_over(self) -> Bool { @stage is :matched | :left }

pub fn Round.is_untouched(self) -> Bool { @added.is_empty() and @attempts.is_empty() }

pub fn Round.can_scoop(self) -> Bool { not @is_over() and @room() > 0 }

pub fn Round.can_call(self) -> Bool { @stage == :mixing and not @added.is_empty() }

pub fn Round.can_dump(self) -> Bool { not @is_over() and not @added.is_empty() }

pub fn Round.scoop(edit self, can: Can) {
  claim @job == old @job
  claim if old @is_over() or old @mix().total() == @job.size.scoops {
    identical(self, old self)
  } else {
    @added == old @added + [can] and @stage == :mixing and @attempts == old @attempts
  }

  if not @can_scoop() { return }
  self = Round { ..self, added: @added + [can], stage: :mixing }
}

// The painter says that the bucket matches.
pub fn Round.call(edit self) {
  claim @job == old @job and @added == old @added
  claim if old @can_call() {
    @stage == if @mix().color().matches(@job.target.color()) { :matched } else { :missed }
      and @attempts == old @attempts + [:called(@mix())]
  } else {
    identical(self, old self)
  }

  if not @can_call() { return }
  mix = @mix()
  @stage = if @job.target.accepts(mix) { :matched } else { :missed }
  @attempts.push(:called(mix))
}

// Throws the paint away, and starts again from the bucket that was handed over.
pub fn Round.dump(edit self) {
  // However badly it has gone, the painter can get back to a bucket that can be saved.
  claim if not old @is_over() { @mix() == @job.start and not @is_over() }
  claim @job == old @job
  claim if old @is_over() or old @added.is_empty() {
    identical(self, old self)
  } else {
    @attempts == old @attempts + [:dumped(old @mix())]
  }

  if not @can_dump() { return }
  self = Round { job: @job, attempts: @attempts + [:dumped(@mix())] }
}

// Gives up after a miss, and leaves that coat on the wall.
pub fn Round.leave(edit self) {
  claim @job == old @job and @added == old @added and @attempts == old @attempts
  claim @stage == if old @stage == :missed { :left } else { old @stage }

  if @stage == :missed { @stage = :left }
}

pub fn Round.calls(self) -> List<Recipe> {
  claim result.map(mix => Attempt.called(mix)) == @attempts.filter(attempt => attempt is :called(_))

  @attempts.filter_map(attempt => if attempt is :called(mix) { some(mix) } else { none })
}

pub fn Round.scoops_dumped(self) -> Int {
  @attempts.sum(attempt => if attempt is :dumped(mix) { mix.total() } else { 0 })
}

// How far off the bucket was after each of the painter's scoops.
pub fn Round.trail(self) -> List<Miss> {
  List.filled_by(@added.size, at => @job.target.miss(@job.start.plus(tally(@added[..at + 1]))))
}

// The faults that the painter showed by their own eye, which is up to their first call. After that
// they're following the page's advice.
pub fn Round.slips(self) -> List<Fault> {
  claim every fault: Fault {
    result.has(fault)
      == any at in 0..@attempts.size { @is_by_eye(at) and @is_evidence(@attempts[at], fault) }
  }

  // Nothing is held against a painter who gets it right at once, or against a rescuer for a fault
  // that the rescue wasn't about.
  claim if @attempts.first() is some(:called(mix)) and @job.target.accepts(mix) {
    result.is_empty()
  }

  claim if @job.fault is some(drilled) {
    every slip in result { slip == drilled }
  }

  // Nobody is said to have overdone a paint that they never scooped.
  claim if result.has(:blue) { @has_scooped(:blue) }
  claim if result.has(:black) { @has_scooped(:black) }

  var shown = List<Fault>()
  for done, attempt in @attempts {
    invariant @is_by_eye(done)
    invariant every fault: Fault {
      shown.has(fault) == any at in 0..done { @is_evidence(@attempts[at], fault) }
    }

    match attempt {
      :dumped(mix) => shown += @faults_behind_dump(mix)
      :called(mix) => {
        shown += @faults_behind_call(mix)
        break
      }
    }
  }

  Fault.all.filter(fault => shown.has(fault))
}

spec fn Round.has_scooped(self, can: Can) -> Bool {
  any attempt in @attempts {
    match attempt {
      :called(mix) | :dumped(mix) => mix.scoops_of(can) > @job.start.scoops_of(can)
    }
  }
}

// Whether no call came before this attempt.
spec fn Round.is_by_eye(self, at: Int) -> Bool {
  every earlier, attempt in @attempts { earlier >= at or attempt is :dumped(_) }
}

// Whether the attempt counts against the painter for this fault, if it was made by eye.
spec fn Round.is_evidence(self, attempt: Attempt, fault: Fault) -> Bool {
  is_fresh = @job.fault is none
  match attempt {
    :called(mix) => (is_fresh or @job.fault == fault)
      and fault.shows_in(mix, @job.target)
      and (fault != :blue or mix.blue > @job.start.blue)
      and (fault != :black or mix.black > @job.start.black)
    :dumped(mix) =>
      is_fresh and mix.total() >= 2 and fault != :surround and fault.shows_in(mix, @job.target)
  }
}

// A rescue tests only for its own fault. The blue or black that it came with is someone else's, so
// a painter who falls short has overdone that paint only if they added to it.
fn Round.faults_behind_call(self, mix: Recipe) -> List<Fault> {
  claim every fault: Fault { result.has(fault) == @is_evidence(:called(mix), fault) }

  shown = faults_in(mix, @job.target)
  drilled = @job.fault else return shown
  is_their_doing = match overdone_paint(drilled) {
    some(can) => mix.scoops_of(can) > @job.start.scoops_of(can)
    none => true
  }

  if is_their_doing and shown.has(drilled) { [drilled] } else { [] }
}

// Dumping a rescue bucket shows only the fault that it came with, and dumping a single scoop shows
// only a slip of the hand. Nobody who dumps a bucket has been fooled into thinking that it matches.
fn Round.faults_behind_dump(self, mix: Recipe) -> List<Fault> {
  claim every fault: Fault { result.has(fault) == @is_evidence(:dumped(mix), fault) }

  if @job.fault is not none or mix.total() == 1 { return [] }
  faults_in(mix, @job.target).filter(fault => fault != :surround)
}

// Whoever scoops the page's answer into the bucket that they were handed, in any order, has a
// match. The page never calls this. It's here to state that claim, and the tests use it too.
pub fn played(job: Job, scoops: [Can]) -> Round {
  require 1 <= scoops.size <= job.size.scoops - job.start.total()
  claim if tally(scoops) == job.answer { result.stage == :matched }

  var round = Round(job)
  for at, can in scoops {
    invariant round.job == job and round.added == scoops[..at] and round.stage == :mixing

    round.scoop(can)
  }

  round.call()
  round
}
