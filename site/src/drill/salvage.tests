import ./job { Job }

// The sun and the whale are matched, and the tree's bucket has one white.
fn sample() -> Progress {
  var progress = Progress()
  for _ in 0..2 { progress = solved(progress, then_next: true) }
  progress.play(:scoop(:white))
  progress
}

fn solved(take progress: Progress, then_next: Bool) -> Progress {
  var after = progress
  for can in after.round.job.answer.scoops() { after.play(:scoop(can)) }
  after.play(:call)
  if then_next { after.play(:next) }
  after
}

// Damages just the first place that has the sound text.
fn salvaged(progress: Progress, sound: Str, damaged: Str) -> Salvage {
  text = json.encode(progress)
  (before, some(after)) = text.cut_text(sound) else panic("the save doesn't have that text")
  salvage("{before}{damaged}{after}") else panic("the damaged save isn't JSON")
}

test "an entry that can't be read, or whose counts are out of range, is dropped alone" {
  (sound, damaged) = each(
    (`"sun"`, `"nonsense"`),
    (`"sun"`, `"\ud800"`),
    (`"sun"`, "[".repeat(20_000) + "]".repeat(20_000)),
    (`"calls":1`, `"calls":-1`),
    (`"calls":1`, `"calls":1000000001`),
    (`"calls":1`, `"calls":1e999`),
    (`"calls":1`, `"calls":1,"calls":2`),
    (`"dumped":0`, `"dumped":-1`),
    (`"dumped":0`, `"dumped":1000000001`),
  )

  progress = sample()
  Salvage { progress: kept, losses } = salvaged(progress, sound, damaged)
  expect losses == [:some_entries] and kept.log == progress.log[1..]
  expect (kept.wall, kept.patch, kept.round) == (progress.wall, progress.patch, progress.round)
}

test "counts from nothing to a billion are sound" {
  count = each(0, 1_000_000_000)
  kept = salvaged(sample(), `"calls":1,"dumped":0`, "\"calls\":{count},\"dumped\":{count}")
  expect kept.losses.is_empty() and kept.progress.log[0].calls == count
}

test "a logbook that isn't a list costs neither the wall nor the round" {
  progress = sample()
  Salvage { progress: kept, losses } = salvaged(progress, `"log":`, `"log":7,"other":`)
  expect losses == [:logbook] and kept.log.is_empty()
  expect kept.wall == progress.wall and kept.round == progress.round
}

test "a round is lost with its wall, even if it would fit the first one" {
  progress = sample()
  Salvage { progress: kept, losses } = salvaged(progress, `"number":0`, `"number":30`)
  expect losses == [:wall, :round] and kept.log == progress.log
  expect kept.wall == Wall {} and kept.patch == 0 and kept.round == Progress().round
}

test "a round that's unsound or doesn't fit gives way to a fresh mix on the first bare patch" {
  (sound, damaged) = each(
    (`"patch":2`, `"patch":3`),
    (`"patch":2`, `"patch":6`),
    (`"patch":2,`, ""),
    (`"stage":"mixing"`, `"stage":"matched"`),
  )

  progress = sample()
  Salvage { progress: kept, losses } = salvaged(progress, sound, damaged)
  expect losses == [:round] and kept.log == progress.log and kept.wall == progress.wall
  expect kept.patch == 2 and kept.round == Round(Job.fresh(progress.wall.target(2)))
}

test "a round that's lost from a finished wall gives way to the next wall" {
  var progress = Progress()
  for patch in 0..6 { progress = solved(progress, then_next: patch < 5) }
  kept = salvaged(progress, `"matched"`, `"left"`).progress
  expect kept.wall == Wall { number: 1 } and kept.patch == 0 and kept.round.is_untouched()
  expect kept.log == progress.log
}

test "text that isn't JSON has no parts, and JSON that isn't a save has lost them all" {
  expect salvage(each("", "\{", "nonsense")) is none
  expect salvage(each("7", "[]", "\{}"))
    == Salvage { progress: Progress(), losses: [:logbook, :wall, :round] }
}

test "whichever character of a save is damaged, the wall and the entries that it's not in are kept" {
  set_time_limit(120s)
  stray = each("", "9", "-", "x")
  progress = sample()
  text = json.encode(progress)
  var tried = 0
  for at in 0..text.size {
    damaged = "{text[..at]}{stray}{text[at + 1..]}"
    kept = (salvage(damaged) else continue).progress
    if damaged.contains("\"wall\":{json.encode(progress.wall)}") {
      expect kept.wall == progress.wall
    }

    for entry in progress.log {
      if damaged.contains(`"log":[`) and damaged.contains(json.encode(entry)) {
        expect kept.log.any(other => Entry { ..other, number: entry.number } == entry)
      }
    }

    // What's kept is saved by the next move, and has to open whole.
    expect json.try_decode<Progress>(json.encode(kept)) == kept
    tried += 1
  }

  expect tried > 500
}
