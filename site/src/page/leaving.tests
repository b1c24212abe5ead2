// When the page has the browser ask before it's reloaded, closed or left.
import test_tabs { BrowserTab, becomes_true, css, open_blank_tab }
import ../life/staging { far_left_site, middle_site }
import ./helpers { answer_to, build_at, open_lagoon, open_paused_lagoon, pass_time, swim_to }

with test_tabs

const asked: List<Text> = ["Leave site?"]

type Exit = reload | close | go_elsewhere

// Returns what the browser has asked, by way of another tab, since a closed one can't say.
fn leave(tab: BrowserTab, exit: Exit) -> List<Text> {
  match exit {
    :reload => tab.reload()
    :close => tab.close()
    :go_elsewhere => tab.visit("/elsewhere")
  }

  open_blank_tab().browser_messages()
}

test "a reload asks first once a cairn has been built, even on day 1" {
  set_time_limit(12m)
  tab = open_lagoon()
  swim_to(tab, middle_site, time: 4s)
  tab.click("Build a cairn")
  pass_time(tab, 500ms)
  expect tab.count(css(".labels li")) == 6 and tab.has_text(css(".date"), "Day 1 ")
  tab.reload()
  expect tab.browser_messages() == asked
}

test "on day 1, a reload asks only while a cairn is still standing" {
  set_time_limit(12m)
  tab = open_paused_lagoon()
  _ = build_at(tab, middle_site)
  has_second = each(false, true)
  if has_second { _ = build_at(tab, far_left_site) }
  expect answer_to(tab, "u").starts_with("You've taken back")
  tab.reload()
  expect tab.browser_messages() == (if has_second { asked } else { [] })
}

test "with no cairn, a reload asks from day 7 on and not before, even if a cairn was refused" {
  set_time_limit(12m)
  (date, asks) = each(("Day 6 · Night", false), ("Day 7 · Dawn", true), ("Day 9 · Daytime", true))
  tab = open_lagoon()
  tab.click("Build a cairn")
  pass_time(tab, 500ms)
  expect tab.is_visible("That's too near Cathedral. Swim out over open seabed.")

  tab.click("Months")
  expect becomes_true(40s, () => tab.texts(css(".date")) == [date])
  tab.reload()
  expect tab.browser_messages() == (if asks { asked } else { [] })
}

// The figures are reported only every few frames, and not at all while there's no GPU.
test "every way out asks first from the frame in which a cairn is built, even if it's the last" {
  set_time_limit(12m)
  tab = open_lagoon()
  swim_to(tab, middle_site, time: 4s)
  tab.set_frame_rate(50)
  pass_time(tab, 260ms)
  tab.click("Build a cairn")
  pass_time(tab, 40ms)
  expect tab.has_text(css(".toast"), "You've built") and tab.count(css(".labels li")) == 5

  tab.lose_gpu(missing_for: 1m)
  pass_time(tab, 3s)
  expect leave(tab, each(Exit.reload, :close, :go_elsewhere)) == asked
}

test "no way out of a new lagoon asks anything, and the guide says that nothing is saved" {
  set_time_limit(12m)
  tab = open_lagoon()
  tab.click("Guide")
  expect tab.has_text(css(".guide"), "Nothing is saved")
  expect leave(tab, each(Exit.reload, :close, :go_elsewhere)).is_empty()
}
