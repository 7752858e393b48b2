import test_tabs { BrowserTab, open_tab }
import ./ears { SilentSpeaker, come_again }
import ./gestures { grab, lead_in, play_turns_of_two, tally }
import ./speaker { Speaker }

with test_tabs, Speaker = SilentSpeaker {}

fn open_with_runs(saved_text: Str) -> BrowserTab {
  tab = open_tab("/")
  tab.store(:local, "best_runs", saved_text)
  tab.reload()
  tab
}

// The best runs that the page shows for two, three and four buzzes.
fn shown_runs(tab: BrowserTab) -> List<Text> {
  ["Two", "Three", "Four"].map(label => {
    tab.click(label)
    tally(tab)[2]
  })
}

fn play_one_coup_de_deux(tab: BrowserTab) {
  var mouse = grab(tab)
  mouse.glide_to(315)
  mouse.play_turn([0, 180])
  tab.pointer_up()
  expect tab.is_visible("1 of 1")
}

test "a run never lowers a saved one, and leaves the other patterns' alone" {
  set_time_limit(3m)
  (saved_text, best) = each((`{"turns":{"two":5,"four":3}}`, "5"), (`{"turns":{"four":3}}`, "1"))
  tab = open_with_runs(saved_text)
  play_one_coup_de_deux(tab)
  tab.reload()
  expect shown_runs(tab) == [best, "0", "3"]
}

test "two tabs that practice at once keep each other's runs" {
  set_time_limit(3m)
  (first, second) = (open_tab("/"), open_tab("/"))
  second.click("Three")
  var left = grab(first), right = grab(second)
  left.glide_to(315)
  right.glide_to(315)
  left.play_turn([0, 180])
  right.play_turn([0, 120, 240])
  first.pointer_up()
  second.pointer_up()
  expect shown_runs(first) == ["1", "1", "0"]
  expect shown_runs(second) == ["1", "1", "0"]
}

test "a turn is part of the best run even if the tab is left right at the line" {
  set_time_limit(3m)
  tab = open_tab("/")
  var mouse = grab(tab)
  mouse.glide_to(315)
  mouse.play_turn([0, 180])
  tab.hide()
  expect tab.stored(:local, "best_runs") == `{"turns":{"two":1}}`
}

// The fastest tempos that the page shows for two, three and four buzzes, with the switch on.
fn shown_tempos(tab: BrowserTab) -> List<Text> {
  ["Two", "Three", "Four"].map(label => {
    tab.click(label)
    tally(tab)[5]
  })
}

test "runs and settings that were saved before there was a beat are still there" {
  tab = open_tab("/")
  tab.store(:local, "settings", `{"sensitivity":6,"volume":40}`)
  tab.store(:local, "best_runs", `{"turns":{"four":9}}`)
  tab.reload()
  expect tab.value("Tempo") == "30"
  tab.type("Tempo", "50")
  tab.reload()
  expect ["Sensitivity", "Volume", "Tempo"].map(label => tab.value(label)) == ["6", "40", "50"]
  expect shown_runs(tab) == ["0", "0", "9"]
  tab.click("Keep time")
  expect shown_tempos(tab) == ["", "", ""]
}

test "settings and tempos that can't be read start afresh, and leave the best runs alone" {
  tab = open_tab("/")
  tab.store(:local, "settings", "oops")
  tab.store(:local, "fastest_in_time", "oops")
  tab.store(:local, "best_runs", `{"turns":{"four":9}}`)
  tab.reload()
  expect ["Sensitivity", "Volume", "Tempo"].map(label => tab.value(label)) == ["5", "70", "30"]
  tab.click("Four")
  tab.click("Keep time")
  expect tally(tab) == ["0 of 0", "0", "9", "0 of 0", "0", ""]
}

test "six turns in time are remembered in every tab, and never lower what another has saved" {
  set_time_limit(3m)
  (other_tabs, kept) =
    each((`{"tempos":{"two":25,"four":44}}`, "40"), (`{"tempos":{"two":45,"four":44}}`, "45"))
  (first, second) = (open_tab("/"), open_tab("/"))
  first.set_frame_rate(10)
  first.type("Tempo", "40")
  first.click("Keep time")

  // The first tab doesn't hear of this, as if it had only just been saved.
  first.store(:local, "fastest_in_time", other_tabs, is_heard: false)

  // The first turn only counts, so the best run has got to six before the run in time does.
  play_turns_of_two(first, 1500ms, [200ms, 0ms, 0ms, 0ms, 0ms, 0ms, 0ms])
  expect tally(first) == ["7 of 7", "0", "7", "6 of 7", "0", kept]
  second.click("Keep time")
  expect shown_tempos(second) == [kept, "", "44"]
  come_again(first)
  first.click("Keep time")
  expect shown_tempos(first) == [kept, "", "44"]
}

test "six turns in time with a rest after each leave no fastest tempo, now or after a reload" {
  set_time_limit(3m)
  tab = open_tab("/")
  tab.set_frame_rate(10)
  tab.type("Tempo", "50")
  tab.click("Keep time")
  var mouse = lead_in(tab)

  // Each turn's second stroke creeps on while a strong click goes by.
  for _ in 0..6 {
    mouse.stroke(600ms)
    mouse.stroke(1800ms)
  }

  expect tally(tab) == ["6 of 6", "6", "6", "6 of 6", "1", ""]
  tab.pointer_up()
  come_again(tab)
  tab.click("Keep time")
  expect tally(tab) == ["0 of 0", "0", "6", "0 of 0", "0", ""]
}
