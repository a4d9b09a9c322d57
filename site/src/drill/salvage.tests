import ./job { Job }
import ./playing { call_answer, solve }

// The sun and the whale are matched, and the tree's bucket has one white.
fn sample(choice: BucketSize? = none) -> Progress {
  var progress = Progress()
  if choice is some(size) { progress.play(:choose(size)) }
  for _ in 0..2 { solve(edit progress) }
  progress.play(:scoop(:white))
  progress
}

// Damages just the first place that has the sound text.
fn salvaged(progress: Progress, sound: Str, damaged: Str) -> Salvage {
  text = json.encode(progress)
  (before, some(after)) = text.cut_text(sound) else panic("the save doesn't have that text")
  salvage("{before}{damaged}{after}") else panic("the damaged save isn't JSON")
}

test "an entry that can't be read, or whose counts are out of range, is dropped alone" {
  (sound, damaged) = each(
    (`"sun"`, `"nonsense"`),
    (`"sun"`, `"\ud800"`),
    (`"sun"`, "[".repeat(20_000) + "]".repeat(20_000)),
    (`"calls":1`, `"calls":-1`),
    (`"calls":1`, `"calls":1000000001`),
    (`"calls":1`, `"calls":1e999`),
    (`"calls":1`, `"calls":1,"calls":2`),
    (`"dumped":0`, `"dumped":-1`),
    (`"dumped":0`, `"dumped":1000000001`),
  )

  progress = sample()
  Salvage { progress: kept, losses, is_renumbered } = salvaged(progress, sound, damaged)
  expect not is_renumbered and losses == [:some_entries] and kept.log == progress.log[1..]
  expect (kept.wall, kept.patch, kept.round) == (progress.wall, progress.patch, progress.round)
}

test "counts from nothing to a billion are sound" {
  count = each(0, 1_000_000_000)
  kept = salvaged(sample(), `"calls":1,"dumped":0`, "\"calls\":{count},\"dumped\":{count}")
  expect kept.losses.is_empty() and kept.progress.log[0].calls == count
}

test "a logbook that isn't a list costs neither the wall nor the round" {
  progress = sample()
  Salvage { progress: kept, losses, is_renumbered } =
    salvaged(progress, `"log":`, `"log":7,"other":`)
  expect not is_renumbered and losses == [:logbook] and kept.log.is_empty()
  expect kept.wall == progress.wall and kept.round == progress.round
}

test "a round is lost with its wall, even if it would fit the first one" {
  progress = sample()
  Salvage { progress: kept, losses, is_renumbered } =
    salvaged(progress, `"number":0`, `"number":30`)
  expect not is_renumbered and losses == [:wall, :round] and kept.log == progress.log
  expect kept.wall == Wall {} and kept.patch == 0 and kept.round == Progress().round
}

test "a round that's unsound or doesn't fit gives way to a fresh mix on the first bare patch" {
  (sound, damaged) = each(
    (`"patch":2`, `"patch":3`),
    (`"patch":2`, `"patch":6`),
    (`"patch":2,`, ""),
    (`"stage":"mixing"`, `"stage":"matched"`),
  )

  progress = sample()
  Salvage { progress: kept, losses, is_renumbered } = salvaged(progress, sound, damaged)
  expect not is_renumbered
    and losses == [:round]
    and kept.log == progress.log
    and kept.wall == progress.wall
  expect kept.patch == 2 and kept.round == Round(Job.fresh(progress.wall.target(2), :big))
}

test "a round that's lost from a finished wall gives way to the next wall" {
  var progress = Progress()
  for _ in 0..5 { solve(edit progress) }
  call_answer(edit progress)
  kept = salvaged(progress, `"matched"`, `"left"`).progress
  expect kept.wall == Wall { number: 1 } and kept.patch == 0 and kept.round.is_untouched()
  expect kept.log == progress.log
}

test "text that isn't JSON has no parts, and JSON that isn't a save has lost them all" {
  expect salvage(each("", "\{", "nonsense")) is none
  expect salvage(each("7", "[]", "\{}"))
    == Salvage { progress: Progress(), losses: [:logbook, :wall, :round], is_renumbered: false }
}

test "whichever character of a save is damaged, the wall and the entries that it's not in are kept" {
  set_time_limit(120s)
  stray = each("", "9", "-", "x")
  progress = sample()
  text = json.encode(progress)
  var tried = 0
  for at in 0..text.size {
    damaged = "{text[..at]}{stray}{text[at + 1..]}"
    kept = (salvage(damaged) else continue).progress
    if damaged.contains("\"wall\":{json.encode(progress.wall)}") {
      expect kept.wall == progress.wall
    }

    for entry in progress.log {
      if damaged.contains(`"log":[`) and damaged.contains(json.encode(entry)) {
        expect kept.log.any(other => Entry { ..other, number: entry.number } == entry)
      }
    }

    // What's kept is saved by the next move, and has to open whole.
    expect json.try_decode<Progress>(json.encode(kept)) == kept
    tried += 1
  }

  expect tried > 500
}

test "numbers are kept if they strictly rise within 1 to a billion, and otherwise start from 1" {
  numbers = [Int.min_value(), 0, 1, 2, 7, 1_000_000_000, 1_000_000_001, Int.max_value()]
  (first, second) = (each(numbers), each(numbers))
  progress = sample()
  log = [Entry { ..progress.log[0], number: first }, Entry { ..progress.log[1], number: second }]
  kept = salvaged(progress, json.encode(progress.log), json.encode(log))

  is_sound = 1 <= first < second <= 1_000_000_000
  expect kept.is_renumbered != is_sound and kept.losses.is_empty()
  expect kept.progress.log == if is_sound { log[..] } else { progress.log[..] }

  // The next round ends, and its save opens whole.
  var after = kept.progress
  after.play(:dump)
  call_answer(edit after)
  expect after.log.map(entry => entry.motif) == [:sun, :whale, :tree]
  expect json.try_decode<Progress>(json.encode(after)) == after
}

test "a bad number on an entry that's dropped leaves the others' numbers alone" {
  kept = salvaged(sample(), `"number":1,"motif":"sun"`, `"number":9,"motif":"nonsense"`)
  expect not kept.is_renumbered and kept.progress.log.map(entry => entry.number) == [2]
}

test "a choice that can't be read is lost alone, and the bucket in hand keeps its size" {
  progress = sample(choice: :small)
  Salvage { progress: kept, losses, is_renumbered } =
    salvaged(progress, `"choice":"small"`, each(`"choice":"tiny"`, `"choice":16`))
  expect not is_renumbered and losses == [:choice] and kept.chosen_size() == :big
  expect (kept.wall, kept.round, kept.log) == (progress.wall, progress.round, progress.log)
}

test "the choice outlasts damage to any other part, and the next bucket has that size" {
  (sound, damaged, lost): (Str, Str, List<Loss>) = each(
    (`"sun"`, `"nonsense"`, [Loss.some_entries]),
    (`"number":0`, `"number":30`, [Loss.wall, Loss.round]),
    (`"size":"small"`, `"size":"tiny"`, [Loss.round]),
    (`"added":[`, `"added":[` + `"red",`.repeat(16), [Loss.round]),
  )

  kept = salvaged(sample(choice: :small), sound, damaged)
  expect kept.losses == lost
  expect kept.progress.chosen_size() == :small and kept.progress.round.job.size == :small
}
