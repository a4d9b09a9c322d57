// Steps that the tests share for playing a Progress without a page.
import ../paint/recipe { Recipe }
import ./progress { Progress }

pub fn call_with(edit progress: Progress, added: Recipe) {
  for can in added.scoops() { progress.play(:scoop(can)) }
  progress.play(:call)
}

pub fn call_answer(edit progress: Progress) {
  answer = progress.round.job.answer
  call_with(edit progress, answer)
  expect progress.round.stage == :matched
}

// Matches the patch, and goes on to the next bucket.
pub fn solve(edit progress: Progress) {
  call_answer(edit progress)
  progress.play(:next)
}

// Misses, leaves the seam, and goes on to the next bucket.
pub fn botch(edit progress: Progress, added: Recipe) {
  call_with(edit progress, added)
  progress.play(:leave)
  progress.play(:next)
}
