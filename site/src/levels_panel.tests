import json
import test_tabs { BrowserTab, css, open_tab }
import ./blood { Preset }
import ./driving { keep_text, keep_unheard, kept_text, set_level, text_of, totals }
import ./kept { Choices, Setup }

with test_tabs

const untouched = "56 | 219 | 147"

fn level_shown(tab: BrowserTab, type: Str) -> (Text, Text) {
  (tab.value("Minimum for {type}"), tab.value("Maximum for {type}"))
}

// No maximum has an empty value.
fn has_no_levels(tab: BrowserTab) -> Bool {
  BloodType.all.all(type => level_shown(tab, type.label) == ("0", ""))
}

test "each type starts at 0 and none, and offers each minimum and maximum" {
  tab = open_tab("/")
  expect totals(tab) == untouched and has_no_levels(tab)
  expect text_of(tab, ".settings td:first-child") == "O+ | O− | A+ | A− | B+ | B− | AB+ | AB−"
  expect text_of(tab, "[aria-label='Minimum for B−'] option") == "0 | 1 | 2 | 3 | 4"
  expect text_of(tab, "[aria-label='Maximum for B−'] option") == "0 | 1 | 2 | 3 | 4 | 5 | 6 | None"
}

test "a level replays the year and clears the swaps, and can be lifted again" {
  tab = open_tab("/")
  tab.click("Make the swaps")
  set_level(tab, "A+", 2, 3)
  expect totals(tab) == "46 | 193 | 135" and tab.count(css(".lede .saved")) == 0
  expect tab.is_visible("The year was replayed without your swaps. Undo brings them back.")
  tab.click("All year")
  expect text_of(tab, ".balance")
    == "17 opening + 1,229 arrived = 1,001 issued + 239 expired + 6 closing"
  tab.type("Maximum for A+", "None")
  expect level_shown(tab, "A+") == ("2", "")
  tab.type("Minimum for A+", "0")
  expect totals(tab) == untouched and tab.is_disabled("Start over")
}

test "levels outlast another year and a reload, and starting over resets them" {
  tab = open_tab("/")
  set_level(tab, "A+", 2, 3)
  tab.click("Another year")
  tab.reload()
  expect totals(tab) == "64 | 154 | 170" and level_shown(tab, "A+") == ("2", "3")
  tab.click("Start over")
  expect totals(tab) == untouched and has_no_levels(tab)
  tab.click("Undo")
  expect totals(tab) == "64 | 154 | 170" and level_shown(tab, "A+") == ("2", "3")
}

test "setting one past the other moves both, as one step to undo" {
  tab = open_tab("/")
  set_level(tab, "O+", 3, 1)
  expect level_shown(tab, "O+") == ("1", "1") and totals(tab) == "69 | 116 | 185"
  tab.type("Minimum for O+", "3")
  expect level_shown(tab, "O+") == ("3", "3") and totals(tab) == "34 | 317 | 113"
  tab.click("Undo")
  expect level_shown(tab, "O+") == ("1", "1") and totals(tab) == "69 | 116 | 185"
  tab.click("Redo")
  expect level_shown(tab, "O+") == ("3", "3")
}

test "the keyboard can set a level, and undo it from there" {
  tab = open_tab("/")
  tab.press_in("Minimum for A+", "down")
  tab.press("down")
  tab.press("tab")
  tab.press("up")
  expect level_shown(tab, "A+") == ("2", "6") and tab.is_focused("Maximum for A+")
  tab.press("ctrl+z")
  expect level_shown(tab, "A+") == ("2", "")
}

test "with every maximum at 0, only the opening stock is ever there" {
  tab = open_tab("/")
  for type in BloodType.all { tab.type("Maximum for {type.label}", "0") }
  expect totals(tab) == "0 | 9 | 1,128"
  tab.reload()
  tab.click("All year")
  expect text_of(tab, ".balance") == "17 opening + 0 arrived = 8 issued + 9 expired + 0 closing"
  expect text_of(tab, ".waste-split p") == "0 avoidable | 9 oversupply | 1,128 missed"
}

test "choices that were kept before there were levels open with their swaps and table" {
  var yours = Preset.plasma.substitutions()
  yours.set(:o_pos, :a_pos, true)
  plasma = json.encode(Preset.plasma.substitutions())
  setup = "\{\"seed\":6,\"supply\":105,\"haste\":50,\"substitutions\":{plasma}}"
  tab = open_tab("/")
  kept = "\{\"setup\":{setup},\"rescued\":[1089],\"set_aside\":{json.encode(yours)}}"
  keep_text(tab, kept)
  tab.reload()
  expect totals(tab) == "55 | 219 | 146" and has_no_levels(tab)
  tab.type("Minimum for A+", "1")
  tab.click("Your table")
  expect tab.is_checked("Give O+ for A+") and level_shown(tab, "A+") == ("1", "")
}

// Opens the page again, with this text kept as every type's level.
fn keep_for_every_type(tab: BrowserTab, level: Str) {
  levels = "\{\"by_type\":[{BloodType.all.map(_ => "{level}").join(",")}]}"
  keep_text(tab, "\{\"setup\":\{\"levels\":{levels}}}")
  tab.reload()
}

test "kept levels that are out of range, or crossed, give way to the defaults" {
  level = each(`{"minimum":5}`, `{"maximum":-1}`, `{"minimum":3,"maximum":2}`)
  tab = open_tab("/")
  keep_for_every_type(tab, `{"minimum":1,"maximum":2}`)
  expect level_shown(tab, "AB−") == ("1", "2")
  keep_for_every_type(tab, level)
  expect totals(tab) == untouched and has_no_levels(tab)
}

test "a tab that's behind refuses a level, and shows the one that's in force" {
  tab = open_tab("/")
  newer = keep_unheard(tab, Choices().with_setup(Setup { seed: 7 }))
  tab.type(each("Minimum for A+", "Maximum for A+"), "2")
  expect kept_text(tab) == newer and has_no_levels(tab)
}
