import test_tabs { BrowserTab, css, open_tab }
import ./ears { SilentSpeaker }
import ./gestures { grab }
import ./speaker { Speaker }

with test_tabs, Speaker = SilentSpeaker {}

fn open_with_runs(saved_text: Str) -> BrowserTab {
  tab = open_tab("/")
  tab.store(:local, "best_runs", saved_text)
  tab.reload()
  tab
}

// The best runs that the page shows for two, three and four buzzes.
fn shown_runs(tab: BrowserTab) -> List<Text> {
  ["Two", "Three", "Four"].flat_map(label => {
    tab.click(label)
    tab.texts(css(".scoreboard dl > :last-child dd"))
  })
}

fn play_one_coup_de_deux(tab: BrowserTab) {
  var mouse = grab(tab)
  mouse.glide_to(315)
  mouse.play_turn([0, 180])
  tab.pointer_up()
  expect tab.is_visible("1 of 1")
}

test "a run never lowers a saved one, and leaves the other patterns' alone" {
  set_time_limit(3m)
  (saved_text, best) = each((`{"turns":{"two":5,"four":3}}`, "5"), (`{"turns":{"four":3}}`, "1"))
  tab = open_with_runs(saved_text)
  play_one_coup_de_deux(tab)
  tab.reload()
  expect shown_runs(tab) == [best, "0", "3"]
}

test "two tabs that practice at once keep each other's runs" {
  set_time_limit(3m)
  (first, second) = (open_tab("/"), open_tab("/"))
  second.click("Three")
  var left = grab(first), right = grab(second)
  left.glide_to(315)
  right.glide_to(315)
  left.play_turn([0, 180])
  right.play_turn([0, 120, 240])
  first.pointer_up()
  second.pointer_up()
  expect shown_runs(first) == ["1", "1", "0"]
  expect shown_runs(second) == ["1", "1", "0"]
}

test "a turn is part of the best run even if the tab is left right at the line" {
  set_time_limit(3m)
  tab = open_tab("/")
  var mouse = grab(tab)
  mouse.glide_to(315)
  mouse.play_turn([0, 180])
  tab.hide()
  expect tab.stored(:local, "best_runs") == `{"turns":{"two":1}}`
}
