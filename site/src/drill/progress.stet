// All that a painter has done, and the moves that take it on.
import json { Json }
import ../murals/motif { Motif }
import ../murals/mural { PatchNumber, all_patches }
import ../paint/pigment { Can }
import ../paint/recipe { BucketSize }
import ./dealer { Deal, no_bare_patch_suits }
import ./entry { Entry }
import ./fault { Fault }
import ./habits
import ./history
import ./job { Job }
import ./round { Round }
import ./wall { Wall }

pub type Move = scoop(Can) | call | dump | leave | next | practice(Fault) | choose(BucketSize)

pub type Progress {
  pub readonly wall: Wall,
  pub readonly patch: PatchNumber,
  pub readonly round: Round,
  pub readonly log: List<Entry> = [],
  // It's none until the painter chooses, so one who never does is saved as before there were sizes.
  pub readonly choice: BucketSize? = none,
}
  // The painter is judged against the very color that's on the wall.
  claim @round.job.target == @wall.target(@patch)

  claim history.is_sound(@log)

pub Progress is Json { is_saved = true }

pub fn Progress.new() -> Progress {
  claim result.chosen_size() == :big and result.round.job.size == :big

  wall = Wall {}
  Progress { wall, patch: 0, round: Round(Job.fresh(wall.target(0), :big)) }
}

// A save's parts put back together, or none if the round doesn't fit the wall.
pub fn Progress.resumed(
  wall: Wall,
  patch: PatchNumber,
  round: Round,
  log: [Entry],
  choice: BucketSize?,
) -> Progress? {
  proved require history.is_sound(log)

  if round.job.target != wall.target(patch) { return none }
  Progress { wall, patch, round, log, choice }
}

// A save's wall, logbook and choice, with a fresh mix in place of its round.
pub fn Progress.dealt_on(wall: Wall, log: [Entry], choice: BucketSize?) -> Progress {
  proved require history.is_sound(log)
  claim result.is_fresh_on(wall) and result.log == log and result.choice == choice

  dealt = dealer.fresh_mix(wall, choice else :big)
  Progress { wall: dealt.wall, patch: dealt.patch, round: Round(dealt.job), log, choice }
}

// Whether a fresh mix waits on the first bare patch of that wall, or of the next if it's finished.
pub spec fn Progress.is_fresh_on(self, wall: Wall) -> Bool {
  @wall == (if wall.coats.has(none) { wall } else { wall.next() })
    and @round == Round(Job.fresh(@wall.target(@patch), @chosen_size()))
    and @wall.coats[@patch] is none
    and every earlier in 0..@patch { @wall.coats[earlier] is not none }
}

// The size of the next bucket, which the one in hand may not have.
pub fn Progress.chosen_size(self) -> BucketSize {
  claim (result == :small) == (@choice == some(:small))

  @choice else :big
}

pub fn Progress.motif(self) -> Motif { @wall.mural().patches[@patch].motif }

pub fn Progress.can_practice(self) -> Bool { @round.is_over() or @round.is_untouched() }

// The fault that the next bucket will have, if it's a rescue. Rescues alternate with fresh mixes,
// which show whether the habit has gone.
fn Progress.next_drill(self) -> Fault? {
  if @round.job.fault is none { habits.worst(@log) } else { none }
}

// Whether the painter has left a seam on a patch that they'd matched, which then keeps its match.
pub fn Progress.keeps_earlier_match(self) -> Bool {
  @round.stage == :left and @wall.is_matched(@patch)
}

// The wall as it looks now. The current patch has a coat only while the latest call stands.
pub fn Progress.wall_now(self) -> Wall {
  if @keeps_earlier_match() { return @wall }
  var wall = copy @wall
  wall.coats[@patch] = if @round.stage == :mixing { none } else { some(@round.mix()) }
  wall
}

// A move that isn't allowed just now does nothing.
pub fn Progress.play(edit self, move: Move) {
  // Only a dump takes away a bucket that the painter is working on.
  claim if old @round.can_dump() and move != :dump {
    @round.job == old @round.job and @round.added[..old @round.added.size] == old @round.added
  }

  // A rescue that the painter didn't ask for is for one of their habits.
  claim if move == :next and old @round.is_over() and @round.job.fault is some(drilled) {
    habits.is_habit(old @log, drilled)
  }

  // A habit always brings a rescue after a fresh mix, and a rescue is followed by a fresh mix.
  spec has_habit = any watched: Fault { habits.is_habit(old @log, watched) }
  claim if move == :next and old @round.is_over() {
    @round.is_untouched()
      and (@round.job.fault is not none) == (has_habit and old @round.job.fault is none)
  }

  // Between buckets, a painter who asks for a rescue gets that very one.
  claim if move is :practice(asked) and (old @round.is_over() or old @round.is_untouched()) {
    @round.is_untouched() and @round.job.fault == some(asked)
  }

  // No rescue is dealt whose answer adds the paint that spoiled it, or leaves no scoops to spare.
  claim if @round.job != old @round.job {
    @round.job.has_clean_answer() and @round.job.has_room_in(@round.job.size)
  }

  // A bucket never holds more than its size.
  claim @round.mix().total() <= if @round.job.size == :small { 16 } else { 24 }

  // A painter who doesn't choose the small bucket is never handed it.
  claim if old @choice != some(:small) and old @round.job.size == :big and move != :choose(:small) {
    @choice != some(:small) and @round.job.size == :big
  }

  // Only the painter changes their choice, and every bucket that they're handed has that size.
  claim @choice == if move is :choose(size) { some(size) } else { old @choice }
  claim if @round.job != old @round.job or (old @round.is_over() and not @round.is_over()) {
    @round.job.size == @chosen_size()
  }

  // From its first scoop to the end of its round, a bucket keeps its size, even if it's dumped.
  claim if not old @round.is_untouched() and not old @round.is_over() {
    @round.job == old @round.job and not @round.is_untouched()
  }

  // A change of size is made at once before the first scoop, and otherwise waits. It logs nothing,
  // paints nothing, and is no way out of a rescue.
  claim if move is :choose(size) {
    (@wall, @log) == (old @wall, old @log)
      and if old @round.is_untouched() {
        @round.is_untouched()
          and @round.job.size == size
          and @round.job.fault == old @round.job.fault
      } else {
        (@patch, @round) == (old @patch, old @round)
      }
  }

  // A scoop goes in the bucket, a call is judged by its color, and a dump gives the job back.
  claim if move is :scoop(can)
      and not old @round.is_over()
      and old @round.mix().total() < old @round.job.size.scoops {
    @round.job == old @round.job and @round.added == old @round.added + [can]
  }

  claim if move == :call and old @round.stage == :mixing and old @round.added.size > 0 {
    @round.added == old @round.added
      and @round.stage
        == if @wall.target(@patch).accepts(@round.mix()) { :matched } else { :missed }
  }

  claim if move == :dump and not old @round.is_over() {
    @round.job == old @round.job and @round.mix() == @round.job.start
  }

  // A round ends with a match, or when the painter leaves a miss, which they always may.
  claim if @round.stage == :matched and old @round.stage != :matched { @has_logged(old self) }
  claim if move == :leave and old @round.stage == :missed {
    @round.stage == :left and @round.mix() == old @round.mix() and @has_logged(old self)
  }

  // A round is logged, and the wall is painted, at the move that ends it. Nothing else changes the
  // logbook.
  claim if @round.is_over() and not old @round.is_over() {
    @has_logged(old self)
  } else {
    @log == old @log
  }

  // A finished round leaves at most 115 saved rounds, however many there were before it.
  claim if @round.is_over() and not old @round.is_over() { @log.size <= 115 }

  // No move ends a habit, except one that ends a fresh mix, or a rescue whose first call matched.
  claim history.has_earned_any_cure(@log, old @log)

  // No other move changes the wall, except to go on from one that's finished.
  claim if old @round.is_over() or not @round.is_over() {
    @wall == old @wall
      or (@wall == old @wall.next() and every coat in old @wall.coats { coat is not none })
  }

  // A patch that's matched stays so until its wall is finished, and the painter goes on from it.
  claim if @wall.number == old @wall.number {
    every at in all_patches { @wall.is_matched(at) or not (old @wall).is_matched(at) }
  }

  // A round can't be logged twice, since once it's over it stays so until a new one is dealt.
  claim if old @round.is_over() {
    self == Progress { ..old self, choice: @choice } or @round.is_untouched()
  }

  was_over = @round.is_over()
  match move {
    :scoop(can) => @round.scoop(can)
    :call => @round.call()
    :dump => @round.dump()
    :leave => @round.leave()
    :next => if was_over { @deal(@next_drill()) }
    :practice(drilled) => if @can_practice() { @deal(drilled) }
    :choose(size) => {
      @choice = size
      if @round.is_untouched() and @round.job.size != size { @change_bucket() }
    }
  }

  if @round.is_over() and not was_over { @finish() }
}

// The logbook has gained just this round. The wall has gained just this coat, unless that's a seam
// and would cover a match.
spec fn Progress.has_logged(self, before: Progress) -> Bool {
  is_covered = @round.stage == :matched or not before.wall.is_matched(@patch)
  history.has_gained(@log, before.log, @round, @wall.mural().patches[@patch].motif)
    and (@wall.number, @patch) == (before.wall.number, before.patch)
    and every at, coat in @wall.coats {
      coat == if at == @patch and is_covered { some(@round.mix()) } else { before.wall.coats[at] }
    }
}

fn Progress.finish(edit self) {
  proved require @round.is_over()

  @log = history.with_round(@log, @round, @motif())
  if not @keeps_earlier_match() { @wall.coats[@patch] = @round.mix() }
}

// Hands over the next bucket, which is a rescue if there's a fault to drill.
fn Progress.deal(edit self, drilled: Fault?) {
  claim @round.job.fault == drilled and @round == Round(@round.job) and @log == old @log
  claim @wall == if old @wall.is_finished() { old @wall.next() } else { old @wall }
  claim @choice == old @choice and @round.job.size == @chosen_size()
  claim @round.job.has_clean_answer() and @round.job.has_room_in(@chosen_size())
  claim if drilled is none { @is_fresh_on(old @wall) }

  // A coat is never painted over while a bare patch would do.
  claim @wall.coats[@patch] is none
    or (drilled is some(fault) and no_bare_patch_suits(@wall, fault, @chosen_size()))

  @begin(
    if drilled is some(fault) {
      dealer.rescue(@wall, @patch, @log, fault, @chosen_size())
    } else {
      dealer.fresh_mix(@wall, @chosen_size())
    }
  )
}

// Swaps a bucket that hasn't been touched for one of the chosen size.
fn Progress.change_bucket(edit self) {
  proved require @round.is_untouched()
  claim (@wall, @log, @choice) == (old @wall, old @log, old @choice)
  claim @round == Round(@round.job) and @round.job.fault == old @round.job.fault
  claim @round.job.size == @chosen_size()
  claim @round.job.has_clean_answer() and @round.job.has_room_in(@chosen_size())

  // A rescue that stays on its patch keeps its paint if it can.
  spec held = old @round.job
  claim if held.fault is none {
    @patch == old @patch
  } else if @patch == old @patch and held.has_room_in(@chosen_size()) and held.has_clean_answer() {
    @round.job.has_paint_of(held)
  }

  // A coat is never painted over while a bare patch would do.
  claim if held.fault is some(fault) {
    @wall.coats[@patch] is none or no_bare_patch_suits(@wall, fault, @chosen_size())
  }

  @begin(dealer.resized(@wall, @patch, @log, @round.job, @chosen_size()))
}

fn Progress.begin(edit self, dealt: Deal) {
  self = Progress { ..self, wall: dealt.wall, patch: dealt.patch, round: Round(dealt.job) }
}
