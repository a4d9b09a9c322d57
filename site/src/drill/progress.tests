import ../paint/recipe { Recipe }
import ./wall { wall_count }

fn Progress.call_with(edit self, added: Recipe) {
  for can in added.scoops() { @play(:scoop(can)) }
  @play(:call)
}

fn Progress.solve(edit self) {
  @call_with(@round.job.answer)
  expect @round.stage == :matched
  @play(:next)
}

fn Progress.botch(edit self, added: Recipe) {
  @call_with(added)
  @play(:leave)
  @play(:next)
}

test "a flawless painter gets through every wall with no rescue, and the logbook stays short" {
  var progress = Progress()
  for number in 0..wall_count * 6 {
    expect progress.wall.number == number / 6 and progress.patch == number % 6
    expect progress.round.job.fault is none
    progress.solve()
  }

  expect progress.rounds_played() == 180 and progress.log[0].number == 81
}

test "a habit brings rescues between fresh mixes, until it's cured" {
  (habit, bucket) = each((Fault.blue, Recipe { blue: 2 }), (Fault.black, Recipe { black: 2 }))
  var progress = Progress()
  progress.botch(bucket)
  progress.botch(bucket)

  var dealt = List<Fault?>()
  for _ in 0..6 {
    dealt.push(progress.round.job.fault)
    progress.solve()
  }

  expect dealt == [some(habit), none, some(habit), none, none, none]
}

test "a painter who mixes dark against cream and light against navy is drilled on surrounds" {
  var progress = Progress()
  progress.botch(Recipe { yellow: 2, red: 1 })
  progress.botch(Recipe { white: 6, blue: 1 })
  expect progress.round.job.fault == some(:surround)
}

test "practice goes on to second coats when no bare patch suits the fault" {
  var progress = Progress()
  for _ in 0..7 {
    progress.play(:practice(:black))
    expect progress.round.job.fault == some(:black)
      and progress.wall_now().coats[progress.patch] is none
    progress.call_with(progress.round.job.answer)
  }

  expect progress.wall.number == 0 and progress.log.size == 7
}

test "a round that's over takes no more moves, and is logged once" {
  var progress = Progress()
  progress.call_with(progress.round.job.answer)
  finished = copy progress
  progress.play(each(Move.call, Move.dump, Move.leave, Move.scoop(:red)))
  expect progress == finished and progress.log.size == 1
}

test "a patch can't be skipped" {
  var progress = Progress()
  progress.call_with(Recipe { white: 1 })
  progress.play(:dump)
  begun = copy progress
  progress.play(each(Move.next, Move.practice(:blue)))
  expect progress == begun
}

// The patches that the next rescues from black land on, if the painter asks for each and does it.
fn Progress.practice_black(edit self, times: Int) -> List<Int> {
  var patches = List<Int>()
  for _ in 0..times {
    @play(:practice(:black))
    patches.push(@patch)
    @call_with(@round.job.answer)
  }

  patches
}

test "painted patches take turns for a second coat" {
  var progress = Progress()
  expect progress.practice_black(6) == [4, 5, 4, 5, 4, 5]
  progress.play(:next)
  while progress.wall.number == 0 { progress.solve() }
  expect progress.practice_black(10) == [2, 3, 4, 5, 2, 3, 4, 5, 2, 3]
}

test "second coats still take turns with fresh mixes between them" {
  var progress = Progress()
  while progress.wall.number < 3 { progress.botch(Recipe { black: 4 }) }

  var patches = List<Int>()
  while progress.wall.number == 3 {
    patches.push(progress.patch)
    progress.botch(Recipe { black: 4 })
  }

  expect patches == [4, 0, 5, 1, 4, 2, 5, 3]
}

test "asking again for a rescue moves it to another patch, whether bare or painted" {
  var progress = Progress()
  _ = progress.practice_black(each(0, 2))
  for expected in [4, 5, 4] {
    progress.play(:practice(:black))
    expect progress.patch == expected
  }
}

fn Progress.end_rescue(edit self, is_matched: Bool) {
  @call_with(if is_matched { @round.job.answer } else { Recipe { black: 1 } })
  @play(:leave)
  expect @round.stage == if is_matched { :matched } else { :left }
}

test "a second coat replaces the first, unless it's a seam and the first is a match" {
  (is_first_matched, is_second_matched) = (each(false, true), each(false, true))
  var progress = Progress()
  for _ in 0..2 {
    progress.play(:practice(:black))
    progress.end_rescue(is_first_matched)
  }

  progress.play(:practice(:black))
  first = copy progress.wall.coats[progress.patch]
  progress.end_rescue(is_second_matched)
  second = some(progress.round.mix())
  expect first is not none and first != second and progress.log.last()?.coat == second

  is_kept = is_first_matched and not is_second_matched
  expect progress.wall.coats[progress.patch] == if is_kept { first } else { second }
  expect progress.wall_now() == progress.wall and progress.keeps_earlier_match() == is_kept
}

test "a habit outlasts more failed rescues than the logbook lists" {
  set_time_limit(120s)
  var progress = Progress()
  for _ in 0..2 { progress.botch(Recipe { blue: 2 }) }

  // Dealing is slow, so each round is this same rescue again.
  progress.play(:practice(each(Fault.blue, Fault.surround)))
  rescue = copy progress.round
  for _ in 0..105 {
    progress.round = copy rescue
    progress.call_with(Recipe { black: 3 })
    progress.play(:leave)
    expect habits.record(progress.log, :blue) == [true, true]
  }

  expect progress.log.map(entry => entry.number) == [1, 2] + List.filled_by(100, at => at + 8)
}

test "the round after the billionth numbers the logbook afresh" {
  var progress = Progress()
  progress.solve()
  progress.log[0].number = 999_999_999
  progress.solve()
  expect progress.log.map(entry => entry.number) == [999_999_999, 1_000_000_000]
  progress.solve()
  expect progress.log.map(entry => entry.number) == [1, 2, 3]
}
