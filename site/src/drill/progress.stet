// All that a painter has done, and the moves that take it on.
import json { Json }
import ../murals/motif { Motif }
import ../murals/mural { PatchNumber }
import ../paint/pigment { Can }
import ../paint/recipe { BucketSize }
import ./dealer { Deal }
import ./entry { Entry }
import ./fault { Fault }
import ./habits
import ./history
import ./job { Job }
import ./round { Round }
import ./wall { Wall }

pub type Move = scoop(Can) | call | dump | leave | next | practice(Fault) | choose(BucketSize)

pub type Progress {
  pub readonly wall: Wall,
  pub readonly patch: PatchNumber,
  pub readonly round: Round,
  pub readonly log: List<Entry> = [],
  // It's none until the painter chooses, so one who never does is saved as before there were sizes.
  pub readonly choice: BucketSize? = none,
}
  // The painter is judged against the very color that's on the wall.
  claim @round.job.target == @wall.target(@patch)

  claim history.is_sound(@log)

pub Progress is Json { is_saved = true }

pub fn Progress.new() -> Progress {
  claim result.chosen_size() == :big and result.round.job.size == :big

  wall = Wall {}
  Progress { wall, patch: 0, round: Round(Job.fresh(wall.target(0), :big)) }
}

// A save's parts put back together, or none if the round doesn't fit the wall.
pub fn Progress.resumed(
  wall: Wall,
  patch: PatchNumber,
  round: Round,
  log: [Entry],
  choice: BucketSize?,
) -> Progress? {
  proved require history.is_sound(log)

  if round.job.target != wall.target(patch) { return none }
  Progress { wall, patch, round, log, choice }
}

// A save's wall, logbook and choice, with a fresh mix in place of its round.
pub fn Progress.dealt_on(wall: Wall, log: [Entry], choice: BucketSize?) -> Progress {
  proved require history.is_sound(log)
  claim result.is_fresh_on(wall) and result.log == log and result.choice == choice

  dealt = dealer.fresh_mix(wall, choice else :big)
  Progress { wall: dealt.wall, patch: dealt.patch, round: Round(dealt.job), log, choice }
}

// Whether a fresh mix waits on the first bare patch of that wall, or of the next if it's finished.
pub spec fn Progress.is_fresh_on(self, wall: Wall) -> Bool {
  @wall == (if wall.coats.has(none) { wall } else { wall.next() })
    and @round == Round(Job.fresh(@wall.target(@patch), @chosen_size()))
    and @wall.coats[@patch] is none
    and every earlier in 0..@patch { @wall.coats[earlier] is not none }
}

// The size of the next bucket, which the one in hand may not have.
pub fn Progress.chosen_size(self) -> BucketSize {
  claim (result == :small) == (@choice == some(:small))

  @choice else :big
}

pub fn Progress.motif(self) -> Motif { @wall.mural().patches[@patch].motif }

pub fn Progress.can_practice(self) -> Bool { @round.is_over() or @round.is_untouched() }

// The fault that the next bucket will have, if it's a rescue. Rescues alternate with fresh mixes,
// which show whether the habit has gone.
fn Progress.next_drill(self) -> Fault? {
  if @round.job.fault is none { habits.worst(@log) } else { none }
}

// Whether the painter has left a seam on a patch that they'd matched, which then keeps its match.
pub fn Progress.keeps_earlier_match(self) -> Bool {
  @round.stage == :left and @wall.is_matched(@patch)
}

// The wall as it looks now. The current patch has a coat only while the latest call stands.
pub fn Progress.wall_now(self) -> Wall {
  if @keeps_earlier_match() { return @wall }
  var wall = copy @wall
  wall.coats[@patch] = if @round.stage == :mixing { none } else { some(@round.mix()) }
  wall
}

// A move that isn't allowed just now does nothing. What each one does is proved in move_rules.stet.
pub fn Progress.play(edit self, move: Move) {
  was_over = @round.is_over()
  match move {
    :scoop(can) => @round.scoop(can)
    :call => @round.call()
    :dump => @round.dump()
    :leave => @round.leave()
    :next => if was_over { @deal(@next_drill()) }
    :practice(drilled) => if @can_practice() { @deal(drilled) }
    :choose(size) => @choose(size)
  }

  if @round.is_over() and not was_over { @finish() }
}

// Hands over the next bucket, which is a rescue if there's a fault to drill.
fn Progress.deal(edit self, drilled: Fault?) {
  dealt = match drilled {
    some(fault) => dealer.rescue(@wall, @patch, @log, fault, @chosen_size())
    none => dealer.fresh_mix(@wall, @chosen_size())
  }

  @begin(dealt)
}

// A bucket that hasn't been touched is swapped for one of that size at once.
fn Progress.choose(edit self, size: BucketSize) {
  @choice = size
  if @round.is_untouched() and @round.job.size != size {
    @begin(dealer.resized(@wall, @patch, @log, @round.job, size))
  }
}

fn Progress.begin(edit self, dealt: Deal) {
  claim (@wall, @patch, @round) == (dealt.wall, dealt.patch, Round(dealt.job))
  claim (@log, @choice) == (old @log, old @choice)

  self = Progress { ..self, wall: dealt.wall, patch: dealt.patch, round: Round(dealt.job) }
}

fn Progress.finish(edit self) {
  proved require @round.is_over()

  @log = history.with_round(@log, @round, @motif())
  if not @keeps_earlier_match() { @wall.coats[@patch] = @round.mix() }
}
