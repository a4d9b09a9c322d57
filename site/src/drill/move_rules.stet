// What Progress.play is proved to do, for any progress and any move, a subject at a time. None of
// this runs in the page.
import ../murals/mural { all_patches }
import ./dealer { heeds_bare_patches }
import ./fault { Fault }
import ./habits
import ./history
import ./progress { Move, Progress }
import ./round { Round }

// The rules are about moves that return, since one that panics is undone.
fn moved(before: Progress, move: Move) -> Progress {
  var after = copy before
  after.play(move)
  after
}

pub proof fn working_on_a_bucket(before: Progress, move: Move, after: Progress) {
  require after == moved(before, move)

  spec (was, now) = (before.round, after.round)

  // A bucket never holds more than its size, and takes every scoop until it's full.
  claim now.mix().total() <= if now.job.size == :small { 16 } else { 24 }
  claim if move is :scoop(can) and not was.is_over() and was.mix().total() < was.job.size.scoops {
    now.job == was.job and now.added == was.added + [can]
  }

  // A call is judged by its color.
  claim if move == :call and was.stage == :mixing and was.added.size > 0 {
    now.added == was.added
      and now.stage
        == if after.wall.target(after.patch).accepts(now.mix()) { :matched } else { :missed }
  }

  // A dump gives the job back, and no other move takes away a bucket that's being worked on.
  claim if move == :dump and not was.is_over() { now.job == was.job and now.mix() == now.job.start }
  claim if was.can_dump() and move != :dump {
    now.job == was.job and now.added[..was.added.size] == was.added
  }

  // A painter may always leave a miss.
  claim if move == :leave and was.stage == :missed { now.stage == :left and now.mix() == was.mix() }
}

pub proof fn ending_a_round(before: Progress, move: Move, after: Progress) {
  require after == moved(before, move)

  spec (was, now) = (before.round, after.round)

  // The move that ends a round logs it, and leaves at most 115 saved rounds, however many there
  // were. Nothing else changes the logbook.
  claim if now.is_over() and not was.is_over() {
    history.has_gained(after.log, before.log, now, after.wall.mural().patches[after.patch].motif)
      and after.log.size <= 115
  } else {
    after.log == before.log
  }

  // A round can't be logged twice, since once it's over it stays so until a new one is dealt.
  claim if was.is_over() {
    (after.wall, after.patch, now) == (before.wall, before.patch, was) or now.is_untouched()
  }

  // No move ends a habit, except one that ends a fresh mix, or a rescue whose first call matched.
  claim history.has_earned_any_cure(after.log, before.log)
}

pub proof fn painting_the_wall(before: Progress, move: Move, after: Progress) {
  require after == moved(before, move)

  spec has_ended = after.round.is_over() and not before.round.is_over()

  // The move that ends a round adds just its coat, unless that's a seam and would cover a match.
  spec is_covered = after.round.stage == :matched or not before.wall.is_matched(after.patch)
  claim if has_ended {
    (after.wall.number, after.patch) == (before.wall.number, before.patch)
      and every at, coat in after.wall.coats {
        coat
          == if at == after.patch and is_covered {
            some(after.round.mix())
          } else {
            before.wall.coats[at]
          }
      }
  }

  // No other move changes the wall, except to go on from one that's finished.
  claim if not has_ended {
    after.wall == before.wall
      or (after.wall == before.wall.next() and every coat in before.wall.coats { coat is not none })
  }

  // A patch that's matched stays so until its wall is finished, and the painter goes on from it.
  claim if after.wall.number == before.wall.number {
    every at in all_patches { after.wall.is_matched(at) or not before.wall.is_matched(at) }
  }
}

pub proof fn dealing_a_bucket(before: Progress, move: Move, after: Progress) {
  require after == moved(before, move)

  spec (was, now) = (before.round, after.round)
  spec carries_on = move == :next and was.is_over()
  spec asks = move is :practice(_) and (was.is_over() or was.is_untouched())
  spec resizes = move is :choose(size) and was.is_untouched() and was.job.size != size

  // A habit always brings a rescue after a fresh mix, and a rescue is followed by a fresh mix.
  spec has_habit = any watched: Fault { habits.is_habit(before.log, watched) }
  claim if carries_on {
    (now.job.fault is not none) == (has_habit and was.job.fault is none)
  }

  // A rescue that the painter didn't ask for is for one of their habits.
  claim if carries_on and now.job.fault is some(drilled) { habits.is_habit(before.log, drilled) }

  // Between buckets, a painter who asks for a rescue gets that very one.
  claim if asks and move is :practice(asked) { now.job.fault == some(asked) }

  // Either move goes on from a finished wall, and a fresh mix is for the first bare patch.
  claim if carries_on or asks {
    after.wall == if before.wall.is_finished() { before.wall.next() } else { before.wall }
  }

  claim if carries_on and now.job.fault is none { after.is_fresh_on(before.wall) }

  // A bucket is handed over untouched.
  spec is_dealt = carries_on or asks or resizes
  claim if is_dealt { now == Round(now.job) }

  // No rescue is dealt whose answer adds the paint that spoiled it, or leaves no scoops to spare.
  claim if is_dealt or now.job != was.job {
    now.job.has_clean_answer() and now.job.has_room_in(now.job.size)
  }

  // A rescue never paints over a coat while a bare patch would do.
  claim if is_dealt { heeds_bare_patches(after.wall, after.patch, now.job) }
}

pub proof fn choosing_a_size(before: Progress, move: Move, after: Progress) {
  require after == moved(before, move)

  spec (was, now) = (before.round, after.round)

  // Only the painter changes their choice, and every bucket that they're handed has that size.
  claim after.choice == if move is :choose(size) { some(size) } else { before.choice }
  claim if now.job != was.job
      or (was.is_over() and not now.is_over())
      or (move is :practice(_) and was.is_untouched()) {
    now.job.size == after.chosen_size()
  }

  // From its first scoop to the end of its round, a bucket keeps its size, even if it's dumped.
  claim if not was.is_untouched() and not was.is_over() {
    now.job == was.job and not now.is_untouched()
  }

  // A change of size is made at once before the first scoop, and otherwise waits. It logs nothing,
  // paints nothing, and is no way out of a rescue.
  claim if move is :choose(size) {
    (after.wall, after.log) == (before.wall, before.log)
      and if was.is_untouched() {
        now.is_untouched() and now.job.size == size and now.job.fault == was.job.fault
      } else {
        (after.patch, now) == (before.patch, was)
      }
  }

  // A fresh mix stays on its patch, and a rescue that stays there keeps its paint if it can.
  claim if move is :choose(size) and was.is_untouched() {
    if was.job.fault is none {
      after.patch == before.patch
    } else if after.patch == before.patch
        and was.job.has_room_in(size)
        and was.job.has_clean_answer() {
      now.job.has_paint_of(was.job)
    }
  }
}
