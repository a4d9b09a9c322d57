// A save that no longer loads whole counts as damaged, and its painter loses the parts that don't.
// `stet accept` takes `:same` on trust, so these tests hold the page to what it has already saved.
// If one fails, don't edit a save or a checksum to fit: undo the change, or give the saved type an
// upgrade.
import crc
import json
import test_tabs { BrowserTab, css, open_tab }
import ./crew/backup { Backup }
import ./drill/fault { Fault }
import ./drill/history { rounds_played }
import ./drill/playing { call_with }
import ./drill/progress { Progress }
import ./drill/target { Target }
import ./drill/wall { Wall }
import ./murals/mural { all_patches }
import ./paint/fix { recipes_of }
import ./paint/recipe { Recipe }
import ./steps {
  add_painter, call, call_our_answer, chosen_bucket, crew_of, follow_hints, remove, text_of,
}

// The page wrote these in January 2027.
const blue_rescue: Str = embed "old_saves/blue_rescue.json"
const seam_left: Str = embed "old_saves/seam_left.json"
const new_shades: Str = embed "old_saves/new_shades.json"
const finished_wall: Str = embed "old_saves/finished_wall.json"

// The same page dealt this rescue and wrote this save, which was set up to be in the middle of it.
const blue_added_to_blue: Str = embed "old_saves/blue_added_to_blue.json"

// The last page before crews wrote this, after two matches and one scoop of white.
const before_crews: Str = embed "old_saves/before_crews.json"

// The last page with one size of bucket wrote this save and this file, after 15 yellow and 3 red.
pub const before_sizes: Str = embed "old_saves/before_sizes.json"
pub const before_sizes_file: Str = embed "old_saves/before_sizes_file.json"

// The last page that gave a gray a hue wrote this, after six rounds. The gull's first call was
// gray.
const gray_on_the_gull: Str = embed "old_saves/gray_on_the_gull.json"

pub const fixed_saves = [
  blue_rescue,
  seam_left,
  new_shades,
  finished_wall,
  blue_added_to_blue,
  before_crews,
  before_sizes,
  gray_on_the_gull,
]

fn open_save(save: Str) -> BrowserTab {
  tab = open_tab("/")
  tab.store(:local, "progress", save)
  tab.reload()
  tab
}

test "an old save is read with nothing lost" {
  save = each(fixed_saves)
  expect json.encode(json.decode<Progress>(save)) == save.trim()
}

test "an old file is read with nothing lost" {
  expect Backup.read(before_sizes_file)?.text() == before_sizes_file.trim()
}

test "an old save is Painter 1's, and opens with the big bucket and no warning" with test_tabs {
  tab = open_save(each(fixed_saves))
  expect chosen_bucket(tab) == "Big bucket" and tab.count(css(".slots i")) == 24
  expect text_of(tab, ".turn") == "Painter 1's turn" and crew_of(tab).size == 1
  expect tab.count(css(".toast, .alert")) == 0
}

test "an old save doesn't come back once its painter is removed" with test_tabs {
  tab = open_save(before_crews)
  expect tab.is_visible("Match the tree") and text_of(tab, `[aria-label="Add white"] .count`) == "1"
  expect crew_of(tab) == ["Painter 1 | No habit | 2 of 2 | 2 | 0"]
  add_painter(tab, "Ben")
  remove(tab, "Painter 1")
  tab.reload()
  expect crew_of(tab) == ["Ben | No habit | 0 of 0 | 0 | 0"]
}

test "an old save keeps its habits and its logbook, and its rescue can be finished" with test_tabs {
  tab = open_save(blue_rescue)
  expect tab.is_visible("Rescue the cloud") and text_of(tab, ".can .count") == "8 | 2 | 1"
  expect text_of(tab, "[data-fault=blue] .badge") == "Habit" and tab.count(css(".slip")) == 4
  follow_hints(tab)
  tab.click("Logbook")
  expect text_of(tab, ".stats dd") == "2 of 4 | 0 | 13"
  expect text_of(tab, "tbody tr > :first-child") == "Cloud | Tree | Whale | Sun"
}

test "an old save keeps a seam that was just left" with test_tabs {
  tab = open_save(seam_left)
  expect tab.is_visible("Rescue the butterfly")
  expect text_of(tab, ".amounts") == "5 white, 1 red, 3 blue, 1 black | 1 black | 5 white"
  tab.click("Carry on")
  expect tab.is_visible("Match the leaf") and tab.is_visible("The Garden · 2 of 6 patches painted")
}

test "an old save keeps a miss on a mural that has come round again" with test_tabs {
  tab = open_save(new_shades)
  expect tab.is_visible("Rescue the sun") and text_of(tab, ".can .count") == "1 | 1 | 10"
  expect text_of(tab, ".diagnosis") == "The color around the patch pushes your eye that way."
  tab.click("Logbook")
  expect text_of(tab, ".stats dd") == "20 of 20 | 20 | 0"
}

test "an old save keeps a finished wall" with test_tabs {
  expect text_of(open_save(finished_wall), ".finished > *")
    == "The Harbor is finished! | You matched 5 of its 6 patches."
}

test "a gray in an old save's logbook has no hue to miss" with test_tabs {
  tab = open_save(gray_on_the_gull)
  tab.click("Logbook")
  expect text_of(tab, ".stats dd") == "6 of 6 | 5 | 0"
  expect text_of(tab, "tbody tr:first-child > *")
    == "Gull | 6 | Fresh | 5.7 off | Too dull and too light | 0 | Matched on call 2"
  tab.click("Habits")
  expect text_of(tab, ".eye h3 span") == "0.5 points | 0.0 points | 0.8 points"
  expect text_of(tab, ".eye p")
    == "It was too light in 1 of 6. | It was close every time. | It was too dull in 1 of 6."
}

test "an old save keeps a rescue that would no longer be dealt" with test_tabs {
  tab = open_save(blue_added_to_blue)
  expect tab.is_visible("Rescue the door") and not tab.has_text(css("body"), "couldn't be read")
  call(tab, "wwwwwwwwbbbbb")
  expect tab.is_visible("It's a match!")
  expect text_of(tab, ".amounts") == "1 white, 3 yellow, 3 blue | 8 white, 5 blue | 8 white, 5 blue"
}

test "that rescue gives way to one that fits the small bucket" with test_tabs {
  tab = open_save(blue_added_to_blue)
  tab.click("Small bucket")
  expect tab.count(css(".slots i")) == 16 and tab.is_visible("Someone overdid the blue")
  call_our_answer(tab)
  expect tab.is_visible("It's a match!")
}

// Those saves are on seven patches out of 180. The rest of these tests cover what any other save is
// checked against as it loads: its patch, the colors of its buckets, and its rescue's fault.

fn targets_of(mural: Int) -> List<Target> {
  var targets = List<Target>()
  for number in mural..30 by 3 { targets += all_patches.map(at => Wall { number }.target(at)) }

  targets
}

fn buckets(fewest: Int, most: Int) -> List<Recipe> {
  var found = List<Recipe>()
  for total in fewest..=most { found += recipes_of(total) }

  found
}

fn checksum(lines: [Text]) -> u32 { crc.crc32(0, lines.join("\n")) }

test "every patch of every wall has the recipe and the surround that it was saved with" {
  sums = [0, 1, 2].map(mural => checksum(targets_of(mural).map(target => {
    (recipe, around) = (target.recipe, target.surround)
    "{recipe.scoops().map(can => can.name).join(" ")} on {around.lightness} {around.a} {around.b}"
  })))

  expect sums == [1600947013, 2721608686, 3305531055]
}

test "every bucket has the color that it was saved with" {
  colors = buckets(0, 24).map(bucket => bucket.color())
  expect checksum(colors.map(color => "{color.lightness} {color.a} {color.b}")) == 543131346
}

test "every bucket that could be a rescue has the faults that it was saved with" {
  set_time_limit(120s)
  starts = buckets(6, 12).map(start => (start, start.color()))
  sums = [0, 1, 2].map(mural => checksum(targets_of(mural).map(target => {
    wanted = target.color()
    var marks = ""
    for (start, color) in starts {
      if not (5.0 <= color.points_from(wanted) <= 14.0) { continue }
      for fault in Fault.all {
        marks += if fault.shows_in(start, target) { "x" } else { "." }
      }
    }

    marks
  })))

  expect sums == [1350294104, 543119067, 3829680118]
}

// This sum is from the last page with one size of bucket.
test "a painter who keeps the big bucket is dealt and saves just what they always did" {
  set_time_limit(120s)
  var progress = Progress(), saves = List<Text>()
  for played in 0..200 {
    // Every other round is a rescue that's asked for, and every fifth is spoiled with black.
    progress.play(if played % 2 == 0 { :next } else { :practice(Fault.all[played % 3]) })
    scoops = if played % 5 == 0 { Recipe { black: 24 } } else { progress.round.job.answer }
    call_with(edit progress, scoops)
    progress.play(:leave)
    saves.push(json.encode(progress))
  }

  expect rounds_played(progress.log) == 200 and checksum(saves) == 3241752668
}
