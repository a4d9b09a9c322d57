import ../paint/color { Color, bench_gray }
import ./target { Target }

const leaf = Target { recipe: Recipe { yellow: 3, blue: 1 }, surround: bench_gray }

fn Round.scoop_all(edit self, scoops: [Can]) {
  for can in scoops { @scoop(can) }
}

test "a different recipe passes if its color is close enough" {
  expect played(Job.fresh(leaf, :big), [:white, :yellow, :blue, :yellow, :blue]).stage == :matched
}

test "a miss can be mended, and calling it twice counts once" {
  var round = played(Job.fresh(leaf, :big), [:yellow, :blue])
  round.call()
  expect round.stage == :missed and round.calls().size == 1
  round.scoop_all([:yellow, :yellow])
  round.call()
  expect round.stage == :matched and round.calls().size == 2
  expect round.slips() == [:blue]
}

test "only a coat that has just missed can be left" {
  var round = played(Job.fresh(leaf, :big), [:yellow])
  round.scoop(:red)
  round.leave()
  expect round.stage == :mixing
  round.call()
  round.leave()
  expect round.stage == :left
}

test "a dump before the first call is evidence, and anything after that call isn't" {
  var round = Round(Job.fresh(leaf, :big))
  round.scoop_all([:yellow, :yellow, :black])
  round.dump()
  round.scoop(:yellow)
  round.call()
  round.scoop_all([:blue, :blue, :blue])
  round.call()
  round.dump()
  expect round.slips() == [:black]
  expect round.scoops_dumped() == 7
}

test "dumping one stray scoop wastes it, but isn't a habit" {
  var round = Round(Job.fresh(leaf, :big))
  round.scoop(:black)
  round.dump()
  round.dump()
  expect round.slips().is_empty() and round.scoops_dumped() == 1
}

test "the surround is blamed for a call, but not for a dump" {
  night = Color { lightness: 250, a: 0, b: 0 }
  job = Job.fresh(Target { recipe: Recipe { white: 2, black: 1 }, surround: night }, :big)
  too_light: List<Can> = [:white, :white, :white, :black]
  expect played(job, too_light).slips() == [:surround]

  var round = Round(job)
  round.scoop_all(too_light)
  round.dump()
  expect round.slips().is_empty()
}

test "a rescue is judged only on its own fault, and only by a call" {
  job = Job.rescue(leaf, :blue, :big, 1) else panic("there's no rescue")
  expect played(job, [:blue]).slips() == [:blue]
  expect played(job, [:black, :black, :black]).slips().is_empty()

  var round = Round(job)
  round.scoop(:blue)
  round.dump()
  expect round.slips().is_empty() and round.scoops_dumped() == job.start.total() + 1
}

test "a rescuer who falls short slips if they added to the paint, or were fooled themselves" {
  night = Color { lightness: 250, a: 0, b: 0 }
  slate = Target { recipe: Recipe { white: 6, blue: 2, black: 1 }, surround: night }
  (drilled, can, has_slipped) = each(
    (Fault.blue, Can.blue, true),
    (Fault.blue, Can.white, false),
    (Fault.black, Can.black, true),
    (Fault.black, Can.white, false),
    (Fault.surround, Can.white, true),
  )

  round = played(Job.rescue(slate, drilled, :big, 1) else panic("there's no rescue"), [can])
  expect drilled.shows_in(round.mix(), slate)
  expect round.slips().has(drilled) == has_slipped
}

test "the trail has the miss after each scoop" {
  trail = played(Job.fresh(leaf, :big), [:yellow, :yellow, :blue, :yellow]).trail()
  expect trail.map(gap => gap.points().round_to(1)) == [27.0, 27.0, 3.4, 0.0]
}

test "dumping two scoops is evidence" {
  var round = Round(Job.fresh(leaf, :big))
  round.scoop_all([:yellow, :black])
  round.dump()
  expect round.slips() == [:black]
}

test "every dump before the first call counts, and a fault that's repeated is one slip" {
  var round = Round(Job.fresh(leaf, :big))
  for can in [Can.black, Can.blue, Can.black] {
    round.scoop_all([can, can])
    round.dump()
  }

  expect round.slips() == [:blue, :black]
}

test "a small bucket is full at 16 scoops, even after a dump" {
  var round = Round(Job.fresh(leaf, :small))
  for _ in 0..2 {
    round.scoop_all(List.filled(17, Can.white))
    expect round.mix() == Recipe { white: 16 } and not round.can_scoop()
    round.dump()
  }
}
