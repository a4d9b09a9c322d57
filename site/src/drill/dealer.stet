// Chooses the patch for a painter's next bucket, and the job that they're handed there.
import ../murals/motif { Motif }
import ../murals/mural { PatchNumber, all_patches }
import ../paint/recipe { BucketSize }
import ./entry { Entry }
import ./fault { Fault }
import ./history
import ./job { Job, suits }
import ./survey { every_wall_has_every_rescue }
import ./wall { Wall }

pub type Deal { pub readonly wall: Wall, pub readonly patch: PatchNumber, pub readonly job: Job }
  claim @job.target == @wall.target(@patch)

  // No rescue is dealt whose answer adds the paint that spoiled it, or leaves no scoops to spare.
  claim @job.has_clean_answer() and @job.has_room_in(@job.size)

  claim heeds_bare_patches(@wall, @patch, @job)

// A rescue never paints over a coat while a bare patch would do.
pub spec fn heeds_bare_patches(wall: Wall, patch: PatchNumber, job: Job) -> Bool {
  drilled = job.fault else return true
  wall.coats[patch] is none or every other in all_patches {
    wall.coats[other] is not none or not suits(wall.target(other), drilled, job.size)
  }
}

// A fresh mix on the first bare patch of the wall, or of the next wall if it's finished.
pub fn fresh_mix(wall: Wall, size: BucketSize) -> Deal {
  claim result.wall == open_wall(wall)
  claim result.job == Job.fresh(result.wall.target(result.patch), size)
  claim result.wall.coats[result.patch] is none
  claim every earlier in 0..result.patch { result.wall.coats[earlier] is not none }

  open = open_wall(wall)
  patch = open.bare_patches()[0]
  Deal { wall: open, patch, job: Job.fresh(open.target(patch), size) }
}

// A rescue for a painter who was last at the `current` patch.
pub fn rescue(
  wall: Wall,
  current: PatchNumber,
  log: [Entry],
  drilled: Fault,
  size: BucketSize,
) -> Deal {
  claim result.wall == open_wall(wall)
  claim result.job.fault == some(drilled) and result.job.size == size

  open = open_wall(wall)
  first_rescue(open, turn_order(open, current, log), drilled, size, history.rounds_played(log))
    else panic("every wall has every rescue")
}

// The `held` job in a bucket of another size. A rescue may not fit that, and its patch may have no
// other that does.
pub fn resized(
  wall: Wall,
  current: PatchNumber,
  log: [Entry],
  held: Job,
  size: BucketSize,
) -> Deal {
  proved require held.target == wall.target(current)
  claim result.wall == wall and result.job.fault == held.fault and result.job.size == size

  drilled = held.fault else return Deal { wall, patch: current, job: Job.fresh(held.target, size) }
  others = turn_order(wall, current, log).filter(patch => patch != current)
  found = first_rescue(wall, [current] + others, drilled, size, history.rounds_played(log))
    else panic("every wall has every rescue")
  if found.patch == current and held.poured_into(size) is some(job) {
    return Deal { wall, patch: current, job }
  }

  found
}

fn open_wall(wall: Wall) -> Wall {
  if wall.is_finished() { wall.next() } else { wall }
}

// The bare patches take their turns going round from the current one. The painted ones take theirs
// from the one that was worked on longest ago. Either way, the current patch is the last.
fn turn_order(wall: Wall, current: PatchNumber, log: [Entry]) -> List<PatchNumber> {
  claim every patch in all_patches { result.has(patch) }

  bare = wall.bare_patches().sorted_by(patch => patch <= current)
  painted = all_patches
    .filter(patch => wall.coats[patch] is not none)
    .sorted_by(patch => (patch == current, -rounds_since(log, wall.mural().patches[patch].motif)))
  bare + painted
}

// A motif that isn't in the logbook is older than any that is.
fn rounds_since(log: [Entry], motif: Motif) -> Int {
  log.size - (log.find_last_where(entry => entry.motif == motif).map(at => at + 1) else 0)
}

// The rescue goes to the first bare patch in line that suits the fault. If there's none, the first
// painted one that does gets a second coat.
fn first_rescue(
  wall: Wall,
  line: [PatchNumber],
  drilled: Fault,
  size: BucketSize,
  seed: Int,
) -> Deal? {
  proved require every patch in all_patches { line.has(patch) }
  claim result is some(deal)
    and deal.wall == wall
    and deal.job.fault == some(drilled)
    and deal.job.size == size

  proof every_wall_has_every_rescue(wall, drilled)
  bare_first = line.sorted_by(patch => wall.coats[patch] is not none)
  for turn, patch in bare_first {
    invariant every passed in 0..turn { not suits(wall.target(bare_first[passed]), drilled, size) }

    if Job.rescue(wall.target(patch), drilled, size, seed) is some(job) {
      return Deal { wall, patch, job }
    }
  }

  none
}
