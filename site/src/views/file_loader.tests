import json
import test_tabs { BrowserTab, css, open_tab }
import ../drill/progress { Progress }
import ../old_saves { before_sizes, before_sizes_file, fixed_saves }
import ../steps {
  add_painter, all_stored, ana_and_ben, chosen_bucket, crew_of, rename, scoop, switch_to, text_of,
}

with test_tabs

fn save_to_file(tab: BrowserTab, name: Str) -> Text {
  for label in ["Crew", "Save {name} to a file"] { tab.click(label) }
  file = tab.downloads().last() else panic("nothing was downloaded")
  expect file.name == "{name}.json"
  file.text()
}

fn load(tab: BrowserTab, contents: [u8]) {
  tab.click("Crew")
  tab.add_file("painter.json", "application/json", contents)
  tab.type(css("input[type=file]"), "painter.json")
}

const bad_file = "That isn't a painter's file, or it has been damaged."

test "a file adds its painter to another browser, and never replaces one" {
  file = save_to_file(ana_and_ben(), "Ana")
  phone = open_tab("/", browser: "phone")
  load(phone, file)
  expect text_of(phone, ".turn") == "Ana's turn" and phone.is_visible("Rescue the tree")
  expect text_of(phone, ".can .count") == "2 | 4 | 2"
  expect crew_of(phone)
    == ["Painter 1 | No habit | 0 of 0 | 0 | 0", "Ana | Overdoing the blue | 0 of 2 | 0 | 0"]

  load(phone, file)
  expect phone.has_text(css("dialog"), "Give Ana another name")
  phone.type("Name", " ")
  phone.click("Add with this name")
  expect text_of(phone, ".refusal") == "A name needs at least one character that isn't a space."
  phone.type("Name", "Ana 2")
  phone.click("Add with this name")
  scoop(phone, "y")
  expect text_of(phone, ".turn") == "Ana 2's turn" and text_of(phone, ".can .count") == "2 | 5 | 2"
  switch_to(phone, "Ana")
  expect text_of(phone, ".can .count") == "2 | 4 | 2"

  load(phone, file[..file.size / 2])
  expect text_of(phone, ".refusal") == bad_file
  expect text_of(phone, ".name") == "Painter 1 | Ana | Ana 2"
}

test "a file gives back exactly the progress that was saved" {
  sample = each(fixed_saves)
  tab = open_tab("/")
  tab.store(:local, "progress", sample)
  rename(tab, "Painter 1", "Zoë 🎨")
  phone = open_tab("/", browser: "phone")
  load(phone, save_to_file(tab, "Zoë 🎨"))
  phone.reload()
  expect text_of(phone, ".turn") == "Zoë 🎨's turn"
  expect all_stored(phone)
    .any((key, text) => key.starts_with("progress/") and text == sample.trim())
}

test "the small bucket goes along in a file, until its painter starts over" {
  tab = open_tab("/")
  rename(tab, "Painter 1", "Ana")
  for label in ["Wall", "Small bucket"] { tab.click(label) }
  scoop(tab, "yy")
  add_painter(tab, "Ben")
  expect tab.is_visible("0 of 24 scoops")

  phone = open_tab("/", browser: "phone")
  load(phone, save_to_file(tab, "Ana"))
  expect phone.is_visible("2 of 16 scoops") and chosen_bucket(phone) == "Small bucket"
  for label in ["Logbook", "Start over", "Erase it all"] { phone.click(label) }
  expect phone.is_visible("0 of 24 scoops") and chosen_bucket(phone) == "Big bucket"
}

test "a change of size that's waiting goes along in a file" {
  tab = open_tab("/")
  add_painter(tab, "Ana")
  for label in ["Small bucket", "Add red", "Big bucket"] { tab.click(label) }
  phone = open_tab("/", browser: "phone")
  load(phone, save_to_file(tab, "Ana"))
  expect phone.is_visible("1 of 16 scoops") and chosen_bucket(phone) == "Big bucket"
}

test "a save and a file from before there were sizes open with the big bucket" {
  tab = open_tab("/")
  tab.store(:local, "progress", before_sizes)
  tab.reload()
  expect tab.is_visible("18 of 24 scoops") and chosen_bucket(tab) == "Big bucket"
  expect tab.count(css(".toast, .alert")) == 0

  load(tab, before_sizes_file)
  tab.type("Name", "Ana")
  tab.click("Add with this name")
  expect text_of(tab, ".turn") == "Ana's turn" and tab.count(css(".toast, .alert")) == 0
  expect tab.is_visible("18 of 24 scoops") and chosen_bucket(tab) == "Big bucket"
}

test "a file has the moves that the browser couldn't save" {
  tab = open_tab("/")
  tab.set_storage_full(true)
  scoop(tab, "yr")
  expect json.decode<Backup>(save_to_file(tab, "Painter 1")).progress.round.added == [:yellow, :red]
}

fn sample_file() -> Text {
  Backup { name: "Ana", progress: json.decode<Progress>(fixed_saves[0]) }.text()
}

test "a file that isn't a painter's, or has any damage, is refused and changes nothing" {
  file = sample_file()
  contents: List<u8> = each(
    concat([""]),
    [0xff, 0xd8, 0xff],
    concat([fixed_saves[0]]),
    concat([`{"name":"Ana"}`]),
    concat([file.replace(`"sun"`, `"nonsense"`)]),
    concat([file.replace(`"patch":4`, `"patch":3`)]),
    concat([file.replace(`"number":2`, `"number":1`)]),
    concat([file.replace(`"patch":4`, `"patch":4,"choice":"tiny"`)]),
    concat([file.replace(`"fault":"blue"`, `"fault":"blue","size":"small"`)]),
    concat([file.replace(`"Ana"`, `" "`)]),
    concat([file.replace(`"name":"Ana",`, "")]),
  )

  tab = open_tab("/")
  load(tab, contents)
  expect text_of(tab, ".refusal") == bad_file and tab.stored_keys(:local).is_empty()
}

test "a file adds nobody if no other name is given, or if it can't be stored" {
  tab = open_tab("/")
  add_painter(tab, "ANA")
  before = all_stored(tab)
  load(tab, sample_file())
  tab.click("Cancel")
  tab.set_storage_full(true)
  load(tab, sample_file().replace("Ana", "Cy"))
  expect text_of(tab, ".refusal") == "This browser wouldn't save that. It may be out of room."
  expect all_stored(tab) == before and text_of(tab, ".name") == "Painter 1 | ANA"
}

test "a file can't make a thirteenth painter, even while it waits for a name" {
  (tab, other) = (open_tab("/"), open_tab("/"))
  for name in "Ana B C D E F G H I J".words() { add_painter(tab, name) }
  load(tab, sample_file())
  add_painter(other, "K")
  tab.type("Name", "Ana 2")
  tab.click("Add with this name")
  full = "A crew can have at most 12 painters. Remove one first."
  expect text_of(tab, ".refusal") == full
  tab.click("Cancel")

  load(tab, sample_file())
  expect text_of(tab, ".refusal") == full and tab.count(css("dialog")) == 0
  expect tab.count(css(".name")) == 12
}
