import ../murals/mural { all_patches }
import ../paint/recipe { Recipe }
import ./playing { botch, call_answer, call_with, solve }
import ./wall { WallNumber, wall_count }

test "a flawless painter gets through every wall with no rescue, and the logbook stays short" {
  var progress = Progress()
  for number in 0..wall_count * 6 {
    expect progress.wall.number == number / 6 and progress.patch == number % 6
    expect progress.round.job.fault is none
    solve(edit progress)
  }

  expect history.rounds_played(progress.log) == 180 and progress.log[0].number == 81
}

test "a habit brings rescues between fresh mixes, until it's cured" {
  (habit, bucket) = each((Fault.blue, Recipe { blue: 2 }), (Fault.black, Recipe { black: 2 }))
  var progress = Progress()
  botch(edit progress, bucket)
  botch(edit progress, bucket)

  var dealt = List<Fault?>()
  for _ in 0..6 {
    dealt.push(progress.round.job.fault)
    solve(edit progress)
  }

  expect dealt == [some(habit), none, some(habit), none, none, none]
}

test "a painter who mixes dark against cream and light against navy is drilled on surrounds" {
  var progress = Progress()
  botch(edit progress, Recipe { yellow: 2, red: 1 })
  botch(edit progress, Recipe { white: 6, blue: 1 })
  expect progress.round.job.fault == some(:surround)
}

test "practice goes on to second coats when no bare patch suits the fault" {
  var progress = Progress()
  for _ in 0..7 {
    progress.play(:practice(:black))
    expect progress.round.job.fault == some(:black)
      and progress.wall_now().coats[progress.patch] is none
    call_answer(edit progress)
  }

  expect progress.wall.number == 0 and progress.log.size == 7
}

test "a round that's over takes no more moves, and is logged once" {
  var progress = Progress()
  call_answer(edit progress)
  finished = copy progress
  progress.play(each(Move.call, Move.dump, Move.leave, Move.scoop(:red)))
  expect progress == finished and progress.log.size == 1
}

test "a patch can't be skipped" {
  var progress = Progress()
  call_with(edit progress, Recipe { white: 1 })
  progress.play(:dump)
  begun = copy progress
  progress.play(each(Move.next, Move.practice(:blue)))
  expect progress == begun
}

// The patches that the next rescues from black land on, if the painter asks for each and does it.
fn Progress.practice_black(edit self, times: Int) -> List<Int> {
  var patches = List<Int>()
  for _ in 0..times {
    @play(:practice(:black))
    patches.push(@patch)
    call_answer(edit self)
  }

  patches
}

test "painted patches take turns for a second coat" {
  var progress = Progress()
  expect progress.practice_black(6) == [4, 5, 4, 5, 4, 5]
  progress.play(:next)
  while progress.wall.number == 0 { solve(edit progress) }
  expect progress.practice_black(10) == [2, 3, 4, 5, 2, 3, 4, 5, 2, 3]
}

test "second coats still take turns with fresh mixes between them" {
  var progress = Progress()
  while progress.wall.number < 3 { botch(edit progress, Recipe { black: 4 }) }

  var patches = List<Int>()
  while progress.wall.number == 3 {
    patches.push(progress.patch)
    botch(edit progress, Recipe { black: 4 })
  }

  expect patches == [4, 0, 5, 1, 4, 2, 5, 3]
}

test "asking again for a rescue moves it to another patch, whether bare or painted" {
  var progress = Progress()
  _ = progress.practice_black(each(0, 2))
  for expected in [4, 5, 4] {
    progress.play(:practice(:black))
    expect progress.patch == expected
  }
}

fn Progress.end_rescue(edit self, is_matched: Bool) {
  if is_matched { call_answer(edit self) } else { call_with(edit self, Recipe { black: 1 }) }
  @play(:leave)
  expect @round.stage == if is_matched { :matched } else { :left }
}

test "a second coat replaces the first, unless it's a seam and the first is a match" {
  (is_first_matched, is_second_matched) = (each(false, true), each(false, true))
  var progress = Progress()
  for _ in 0..2 {
    progress.play(:practice(:black))
    progress.end_rescue(is_first_matched)
  }

  progress.play(:practice(:black))
  first = copy progress.wall.coats[progress.patch]
  progress.end_rescue(is_second_matched)
  second = some(progress.round.mix())
  expect first is not none and first != second and progress.log.last()?.coat == second

  is_kept = is_first_matched and not is_second_matched
  expect progress.wall.coats[progress.patch] == if is_kept { first } else { second }
  expect progress.wall_now() == progress.wall and progress.keeps_earlier_match() == is_kept
}

test "a habit outlasts more failed rescues than the logbook lists" {
  set_time_limit(120s)
  var progress = Progress()
  for _ in 0..2 { botch(edit progress, Recipe { blue: 2 }) }

  // Dealing is slow, so each round is this same rescue again.
  progress.play(:practice(each(Fault.blue, Fault.surround)))
  rescue = copy progress.round
  for _ in 0..105 {
    progress.round = copy rescue
    call_with(edit progress, Recipe { black: 3 })
    progress.play(:leave)
    expect habits.record(progress.log, :blue) == [true, true]
  }

  expect progress.log.map(entry => entry.number) == [1, 2] + List.filled_by(100, at => at + 8)
}

test "the round after the billionth numbers the logbook afresh" {
  var progress = Progress()
  solve(edit progress)
  progress.log[0].number = 999_999_999
  solve(edit progress)
  expect progress.log.map(entry => entry.number) == [999_999_999, 1_000_000_000]
  solve(edit progress)
  expect progress.log.map(entry => entry.number) == [1, 2, 3]
}

// A painter who comes to a wall on which just these patches are bare.
fn arriving(number: WallNumber, bare: [PatchNumber]) -> Progress {
  var wall = Wall { number }
  for at in all_patches {
    if not bare.has(at) { wall.coats[at] = wall.target(at).recipe }
  }

  Progress.dealt_on(wall, [], none)
}

test "a painter with the small bucket can do every fresh mix and every rescue on every wall" {
  set_time_limit(120s)
  var progress = Progress()
  progress.play(:choose(:small))
  var done = Set<(Int, Fault?)>()
  while done.size < wall_count * 4 {
    if Fault.all.first_where(it => not done.has((progress.wall.number, some(it)))) is some(asked) {
      progress.play(:practice(asked))
    }

    done.add((progress.wall.number, progress.round.job.fault))
    expect progress.round.room() == 16 - progress.round.job.start.total()
    expect progress.round.room() >= progress.round.job.answer.total() + 2
    solve(edit progress)
  }
}

test "on any wall, an untouched rescue can still be done after its size changes" {
  set_time_limit(120s)
  var progress = arriving(each(0..wall_count), all_patches)
  progress.play(:practice(each(Fault.all)))
  dealt = copy progress
  for size in [BucketSize.small, BucketSize.big] {
    before = copy progress.round.job
    progress.play(:choose(size))
    job = progress.round.job
    expect job.size == size and job.fault == before.fault and progress.round.is_untouched()
    expect (progress.wall, progress.log) == (dealt.wall, dealt.log)
    expect (job.start == before.start)
      == (before.start.total() + before.answer.total() + 2 <= size.scoops)

    var finished = copy progress
    solve(edit finished)
  }
}

test "a rescue moves only if its patch has none in the new size, or for a bare patch that has" {
  // The Garden's third patch has a rescue from black only in the big bucket.
  var progress = arriving(1, [2])
  progress.play(:practice(:black))
  dealt = copy progress.round
  expect progress.patch == 2
  progress.play(:choose(:small))
  expect progress.patch == 3 and progress.round.job.fault == some(:black)
  progress.play(:choose(:big))
  expect progress.patch == 2 and progress.round == dealt
}

test "a rescue stays on its patch if that suits the new size, whether bare or painted" {
  // The Harbor's last two patches have a rescue from black in both sizes.
  var progress = arriving(0, each([0], [0, 4, 5]))
  for _ in 0..3 {
    progress.play(:practice(:black))
    patch = progress.patch
    for size in [BucketSize.small, BucketSize.big] {
      progress.play(:choose(size))
      expect progress.patch == patch
    }
  }
}

test "once a round has begun, a change of size waits for the next bucket" {
  (held, chosen) = each((BucketSize.big, BucketSize.small), (BucketSize.small, BucketSize.big))
  moves: List<Move> = each([Move.call], [Move.dump], [Move.call, Move.leave])
  var progress = Progress()
  for move in [Move.choose(held), :practice(:blue), :scoop(:black)] + moves { progress.play(move) }
  before = copy progress
  progress.play(:choose(chosen))
  expect progress == Progress { ..before, choice: chosen } and progress.round.job.size == held

  botch(edit progress, Recipe { black: 1 })
  expect progress.round.job.size == chosen and progress.round.job.fault is none
}

test "the same scoops get the same verdicts, slips and habits in both sizes" {
  mix = each(Recipe { blue: 2 }, Recipe { yellow: 9, black: 7 }, Recipe { yellow: 2, red: 1 })
  var big = Progress(), small = Progress()
  small.play(:choose(:small))
  for _ in 0..2 {
    botch(edit big, mix)
    botch(edit small, mix)
  }

  expect small.log == big.log and small.round.job.fault == big.round.job.fault
}
