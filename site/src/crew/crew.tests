import ../drill/progress { Progress }
import ./id { first_id }

const sample: Str = embed "../old_saves/blue_rescue.json"
const other_sample: Str = embed "../old_saves/seam_left.json"
const second_id = Id { place: 1, token: 7 }

fn ana() -> Stored {
  Stored { id: first_id, name: name_text(first_id, "Ana"), progress: sample }
}

fn ben() -> Stored {
  Stored { id: second_id, name: name_text(second_id, "Ben"), progress: other_sample }
}

fn Crew.namings(self) -> List<(Text, Naming)> { @painters.map(it => (copy it.name, it.naming)) }

test "a save from before crews is Painter 1's, and nothing is wrong with it" {
  crew = Crew([Stored { id: first_id, name: none, progress: sample }])
  save = crew.painters[0].save
  expect crew.namings() == [("Painter 1", :unset)]
  expect save.progress == json.decode<Progress>(sample) and save.held?.damage is none
}

test "a painter whose name is lost or taken keeps their progress" {
  damaged =
    each("", `{"name":"An`, `{"name":7}`, `{"name":" "}`, `{"name":"BEN"}`, ben().name else "")
  crew = Crew([Stored { ..ana(), name: damaged }, ben()])
  expect crew.namings() == [("Painter 1", :lost), ("Ben", :saved)]
  expect crew.painters.map(it => it.save) == Crew([ana(), ben()]).painters.map(it => it.save)
}

test "a name needs no seal, but a later painter does need a name" {
  crew = Crew([Stored { ..ana(), name: `{"name":"Anna"}` }, Stored { ..ben(), name: none }])
  expect crew.namings() == [("Anna", :saved), ("Painter 1", :lost)]
}

test "whatever one painter's texts are, the other is as they were" (name: Text?, progress: Text?) {
  var crew = Crew([ana(), ben()])
  before = copy crew.painters[1]
  damaged = [Stored { id: first_id, name, progress }, ben()]
  crew.catch_up(damaged)
  expect crew.painters[1] == before and Crew(damaged).painters[1] == before
}

test "a tab that has read a good save goes on from it, and another salvages what it can" {
  (text, damage) = each(
    (sample.replace(`"sun"`, `"nonsense"`), save.Damage.partial([:some_entries], false)),
    (sample.replace("}", ""), save.Damage.unreadable),
  )

  damaged = [Stored { ..ana(), progress: text }]
  var open = Crew([ana()])
  open.catch_up(damaged)
  expect open.painters[0].save.progress == json.decode<Progress>(sample)
  expect open.painters[0].save.held?.damage == some(:unreadable)

  found = Crew(damaged).painters[0].save
  expect found.held?.damage == damage
  expect found.progress.log.size == if damage == :unreadable { 0 } else { 2 }
}
