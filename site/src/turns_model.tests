// Two tabs take steps at random, beside a plain model in which each painter has a device of their
// own.
import json
import random
import test_tabs { BrowserTab, css, open_tab }
import ./drill/progress { Move, Progress }
import ./paint/recipe { BucketSize }
import ./steps { add_painter, remove, rename, switch_to, text_of }

data Person { serial: Int, name: Text, progress: Progress }

// A turn is a person's serial, and may be that of one who has gone.
data Model { people: List<Person>, turns: [Int; 2] = [0, 0], last_chosen: Int = 0 }

fn Model.place_of(self, serial: Int) -> Size? { @people.find_where(it => it.serial == serial) }

fn Model.choose(edit self, side: Int, serial: Int) {
  @turns[side] = serial
  @last_chosen = serial
}

// Takes the next steps of a round. Blue is the only paint, so a painter soon has a habit.
fn paint(tab: BrowserTab, edit progress: Progress) {
  tab.click("Wall")
  steps: List<(Text, Move)> = match progress.round.stage {
    :mixing => [("Add blue", :scoop(:blue)), ("Add blue", :scoop(:blue)), ("It matches", :call)]
    :missed => [("Leave the seam", :leave), ("Carry on", :next)]
    :matched | :left => [("Carry on", :next)]
  }

  for (label, move) in steps {
    tab.click(label)
    progress.play(move)
  }
}

fn expect_agreement(tabs: [BrowserTab], model: Model) {
  for side, tab in tabs {
    name = model.place_of(model.turns[side]).map(at => copy model.people[at].name)
    expect text_of(tab, ".turn") == "{name else "Nobody"}'s turn"
  }

  // With fewer than ten painters ever added, the keys are in the crew's order.
  fresh = json.encode(Progress())
  name_keys = tabs[0].stored_keys(:local).filter(key => key.starts_with("name"))
  saves = name_keys.map(key => tabs[0].stored(:local, key.replace("name", "progress")) else fresh)
  expect saves == model.people.map(it => json.encode(it.progress))
}

test "whatever two tabs do, each painter's progress is what it would be on their own"
    with test_tabs {
  set_time_limit(120s)
  var rng = random.new(each(1..=4))
  tabs = [open_tab("/"), open_tab("/")]
  rename(tabs[0], "Painter 1", "Ana")
  var model = Model { people: [Person { serial: 0, name: "Ana", progress: Progress() }] }, added = 0
  for _ in 0..50 {
    side = rng.below(2)
    (tab, own) = (tabs[side], model.place_of(model.turns[side]))
    picked = rng.below(model.people.size)
    name = ["Ana", "Ben", "BEN", "Cy"][rng.below(4)]
    holder = model.people.find_where(it => it.name.lower_ascii() == name.lower_ascii())
    match rng.below(14) {
      0 | 1 => if added < 9 {
        add_painter(tab, name)
        if holder is none {
          added += 1
          model.people.push(Person { serial: added, name, progress: Progress() })
          model.choose(side, added)
        }
      }
      2 => {
        rename(tab, model.people[picked].name, name)
        if holder is none or holder == picked {
          model.people[picked].name = name
        } else {
          tab.click("Cancel")
        }
      }
      3 => if model.people.size > 1 { remove(tab, model.people.remove(picked).name) }
      4 | 5 => {
        switch_to(tab, model.people[picked].name)
        model.choose(side, model.people[picked].serial)
      }
      6 => {
        tab.reload()
        model.turns[side] = model.people[model.place_of(model.last_chosen) else 0].serial
      }
      7 => if own is some(at) and not model.people[at].progress.log.is_empty() {
        for label in ["Logbook", "Start over", "Erase it all"] { tab.click(label) }
        model.people[at].progress = Progress()
      }
      8 | 9 => if own is some(at) {
        (label, size) =
          [("Big bucket", BucketSize.big), ("Small bucket", BucketSize.small)][rng.below(2)]
        for clicked in ["Wall", label] { tab.click(clicked) }
        model.people[at].progress.play(:choose(size))
      }
      else => if own is some(at) {
        paint(tab, edit model.people[at].progress)
      } else {
        tab.press("b")
      }
    }

    expect_agreement(tabs, model)
  }
}
