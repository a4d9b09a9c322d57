// All that a painter has done, and the moves that take it on.
import json { Json }
import ../murals/motif { Motif }
import ../murals/mural { PatchNumber, all_patches }
import ../paint/pigment { Can }
import ./entry { Entry }
import ./fault { Fault }
import ./habits
import ./job { Job }
import ./round { Round }
import ./wall { Wall }

// The logbook keeps this many of the latest rounds.
pub const log_size = 100

pub type Move = scoop(Can) | call | dump | leave | next | practice(Fault)

pub type Progress {
  pub readonly wall: Wall,
  pub readonly patch: PatchNumber,
  pub readonly round: Round,
  pub readonly log: List<Entry> = [],
}
  // The painter is judged against the very color that's on the wall.
  claim @round.job.target == @wall.target(@patch)

pub Progress is Json

pub fn Progress.new() -> Progress {
  wall = Wall {}
  Progress { wall, patch: 0, round: Round(Job.fresh(wall.target(0))) }
}

pub fn Progress.motif(self) -> Motif { @wall.mural().patches[@patch].motif }

pub fn Progress.rounds_played(self) -> Int { @log.last()?.number else 0 }

pub fn Progress.can_practice(self) -> Bool { @round.is_over() or @round.is_untouched() }

// The fault that the next bucket will have, if it's a rescue. Rescues alternate with fresh mixes,
// which show whether the habit has gone.
fn Progress.next_drill(self) -> Fault? {
  if @round.job.fault is none { habits.worst(@log) } else { none }
}

// The wall as it looks now. The current patch has a coat only while the latest call stands.
pub fn Progress.wall_now(self) -> Wall {
  var wall = copy @wall
  wall.coats[@patch] = if @round.stage == :mixing { none } else { some(@round.mix()) }
  wall
}

// A move that isn't allowed just now does nothing.
pub fn Progress.play(edit self, move: Move) {
  // Only a dump takes away a bucket that the painter is working on.
  claim if old @round.can_dump() and move != :dump {
    @round.job == old @round.job and @round.added[..old @round.added.size] == old @round.added
  }

  // A rescue that the painter didn't ask for is for one of their habits.
  claim if move == :next and old @round.is_over() and @round.job.fault is some(drilled) {
    habits.is_habit(old @log, drilled)
  }

  // A scoop goes in the bucket, a call is judged by its color, and a dump gives the job back.
  claim if move is :scoop(can) and not old @round.is_over() and old @round.mix().total() < 24 {
    @round.job == old @round.job and @round.added == old @round.added + [can]
  }

  claim if move == :call and old @round.stage == :mixing and old @round.added.size > 0 {
    @round.added == old @round.added
      and @round.stage
        == if @wall.target(@patch).accepts(@round.mix()) { :matched } else { :missed }
  }

  claim if move == :dump and not old @round.is_over() {
    @round.job == old @round.job and @round.mix() == @round.job.start
  }

  // A round is logged, and its coat goes on the wall, at the move that ends it. Nothing else
  // changes the logbook.
  claim if @round.is_over() and not old @round.is_over() {
    @has_logged(old self)
  } else {
    @log == old @log
  }

  // It can't be logged twice, since it then stays as it is until a new round takes its place.
  claim if old @round.is_over() { self == old self or @round.is_untouched() }

  was_over = @round.is_over()
  match move {
    :scoop(can) => @round.scoop(can)
    :call => @round.call()
    :dump => @round.dump()
    :leave => @round.leave()
    :next => if was_over { @deal(@next_drill()) }
    :practice(drilled) => if @can_practice() { @deal(drilled) }
  }

  if @round.is_over() and not was_over { @finish() }
}

// The logbook has gained just this round, and has lost only what's over a hundred rounds old. The
// wall has gained just this coat.
spec fn Progress.has_logged(self, before: Progress) -> Bool {
  entry = @log.last() else return false
  kept = if before.log.size < 100 { before.log[..] } else { before.log[1..] }
  @log == kept + [entry]
    and entry.is_true_of(@round)
    and entry.number == (before.log.last()?.number else 0) + 1
    and entry.motif == @wall.mural().patches[@patch].motif
    and (@wall.number, @patch) == (before.wall.number, before.patch)
    and every at, coat in @wall.coats {
      coat == if at == @patch { some(entry.coat) } else { before.wall.coats[at] }
    }
}

fn Progress.finish(edit self) {
  proved require @round.is_over()
  claim @round == old @round and @has_logged(old self)

  @log.push(Entry.of_round(@round, @rounds_played() + 1, @motif()))
  if @log.size > log_size { @log.remove(0) }
  @wall.coats[@patch] = @round.mix()
}

fn Progress.deal(edit self, drilled: Fault?) {
  wall = if @wall.is_finished() { @wall.next() } else { @wall }
  rescue = if drilled is some(fault) { @find_rescue(wall, fault) } else { none }

  bare = wall.bare_patches()[0]
  (patch, job) = rescue else (bare, Job.fresh(wall.target(bare)))
  self = Progress { wall, patch, round: Round(job), log: @log }
}

// A rescue goes to a bare patch if one suits the fault. Otherwise the painted ones take turns to
// get a second coat.
fn Progress.find_rescue(self, wall: Wall, drilled: Fault) -> (PatchNumber, Job)? {
  for patch in all_patches.sorted_by(at => @place_in_line(wall, at)) {
    if Job.rescue(wall.target(patch), drilled, @rounds_played()) is some(job) {
      return (patch, job)
    }
  }

  none
}

// The bare patches come first, going round from the current one. Then come the painted ones, from
// the oldest coat, with the current patch last.
fn Progress.place_in_line(self, wall: Wall, patch: PatchNumber) -> (Bool, Int) {
  if wall.coats[patch] is none {
    return (false, if patch > @patch { 0 } else { 1 })
  }

  if patch == @patch { return (true, @log.size) }
  motif = wall.mural().patches[patch].motif
  (true, @log.find_last_where(entry => entry.motif == motif) else -1)
}
