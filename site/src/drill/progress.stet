// All that a painter has done, and the moves that take it on.
import ../murals/mural { PatchNumber }
import ../paint/pigment { Can }
import ./job { Job }
import ./round { Round }
import ./wall { Wall }

pub type Move = scoop(Can) | call | dump | leave | next

pub type Progress {
  pub readonly wall: Wall,
  pub readonly patch: PatchNumber,
  pub readonly round: Round,
}
  // The painter is judged against the very color that's on the wall.
  claim @round.job.target == @wall.target(@patch)

pub fn Progress.new() -> Progress {
  wall = Wall {}
  Progress { wall, patch: 0, round: Round(Job.fresh(wall.target(0))) }
}

// A move that isn't allowed just now does nothing.
pub fn Progress.play(edit self, move: Move) {
  if @round.is_over() {
    if move == :next { @deal() }
    return
  }

  match move {
    :scoop(can) => @round.scoop(can)
    :call => @round.call()
    :dump => @round.dump()
    :leave => @round.leave()
    :next => {}
  }

  if @round.is_over() { @wall.coats[@patch] = @round.mix() }
}

// The wall as it looks now, which includes the wet coat from a call that has just missed.
pub fn Progress.wall_now(self) -> Wall {
  var wall = copy @wall
  if @round.stage == :missed { wall.coats[@patch] = @round.mix() }
  wall
}

fn Progress.deal(edit self) {
  if @wall.bare_patches().is_empty() { @wall = @wall.next() }
  @patch = @wall.bare_patches()[0]
  @round = Round(Job.fresh(@wall.target(@patch)))
}
