import ../paint/color { bench_gray }
import ../paint/recipe { Recipe }
import ./target { Target }

fn fresh(slips: [Fault]) -> Entry {
  red = Recipe { red: 1 }
  target = Target { recipe: red, surround: bench_gray }
  Entry {
    number: 1,
    motif: :sun,
    target,
    drilled: none,
    first_call: red,
    coat: red,
    calls: 1,
    dumped: 0,
    slips,
  }
}

fn rescued(drilled: Fault) -> Entry { Entry { ..fresh([]), drilled } }

test "one slip isn't a habit, but two are" {
  expect worst([]) is none
  expect worst([fresh([:blue]), fresh([:black])]) is none
  expect worst([fresh([:blue]), fresh([:black]), fresh([:blue])]) == some(:blue)
}

test "a habit is forgotten once a slip is more than five rounds old" {
  var log: List<Entry> = [
    fresh([:black]),
    fresh([:black]),
    rescued(:black),
    fresh([]),
    rescued(:black),
  ]
  expect worst(log) == some(:black)
  log.push(fresh([]))
  expect worst(log) is none
  expect record(log, :black) == [true, false, false, false, false]
}

test "rescuing one fault says nothing about another" {
  log = List.filled(2, fresh([:surround])) + List.filled(9, rescued(:blue))
  expect record(log, :surround) == [true, true]
}

test "the worse habit comes first, and equal ones take turns" {
  both = fresh([:blue, :black])
  expect worst([both, both, rescued(:blue), fresh([:blue])]) == some(:blue)
  expect worst([both, both, rescued(:blue), fresh([])]) == some(:black)
  expect worst([both, both, rescued(:black), fresh([])]) == some(:blue)
  expect worst([rescued(:blue), both, rescued(:black), both, rescued(:blue), both]) == some(:black)
}

test "the eye is judged by the latest twenty fresh mixes" {
  wild = Entry { ..fresh([]), first_call: Recipe { white: 1 } }
  misses = first_misses(List.filled(3, wild) + List.filled(19, fresh([])))
  expect misses.size == 20 and tendency(misses, :lightness).usual == some(("too light", 1))
}

test "a rescue is clean if its first call matches, and otherwise counts only if it's a slip" {
  missed = Entry { ..rescued(:blue), first_call: Recipe { white: 1 }, calls: 2 }
  expect missed.is_matched()
  expect record([rescued(:blue), missed, Entry { ..missed, slips: [:blue] }], :blue)
    == [false, true]
  expect record([Entry { ..missed, drilled: none }], :blue) == [false]
}
