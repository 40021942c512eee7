// When the bobbers run, and when the pond starts afresh.
import test_tabs { BrowserTab, becomes_true, wait }
import ./hand
import ./helpers {
  is_bobbing, open_page, open_pond, pixel_of, pond, resize, saved_design, shows_bobber,
  store_design, tap_cell, visit_scene, water_box, water_color,
}
import ./rules/grid { point }

with test_tabs

// Two bobbers have just been set, well away from the balloon.
fn open_with_pair() -> BrowserTab {
  tab = open_pond()
  tab.click("Bobber")
  tap_cell(tab, 260, 100)
  tap_cell(tab, 260, 140)
  tab
}

fn are_bobbing(tab: BrowserTab) -> (Bool, Bool) {
  (is_bobbing(tab, 260, 100), is_bobbing(tab, 260, 140))
}

fn stop(tab: BrowserTab) {
  wait(200ms)
  tab.press("s")
  wait(1s)
}

test "setting a bobber, opening the page or choosing their pond starts them all" {
  set_time_limit(5m)
  tab = open_with_pair()
  expect are_bobbing(tab) == (true, true)
  stop(tab)
  expect are_bobbing(tab) == (false, false)
  match each(0..3) {
    0 => tap_cell(tab, 80, 100)
    1 => tab.reload()
    else => for title in ["Echo oval", "Your pond"] { visit_scene(tab, title) }
  }

  expect are_bobbing(tab) == (true, true)
}

test "a tap on a bobber stops them all and another starts them, with any tool but Dig" {
  set_time_limit(5m)
  tab = open_with_pair()
  tool = each(hand.Tool.all.filter(tool => tool != :dig))
  tab.click(tool.label)
  wait(1s)
  tap_cell(tab, 260, 140)
  wait(1s)
  expect not is_bobbing(tab, 260, 100)
  (x, y) = pixel_of(tab, 260, 140)
  tab.finger_down(pond, x + 15.0, y - 10.0)
  tab.finger_up()
  expect is_bobbing(tab, 260, 100) and saved_design(tab).layout.marks.size == 2
}

test "S does nothing while the bobbers ease to rest, and starts them once they have" {
  set_time_limit(120s)
  tab = open_pond()
  tab.click("Bobber")
  tap_cell(tab, 260, 140)
  wait(2s)
  tab.press("s")
  wait(200ms)
  tab.press("s")
  wait(1s)
  expect not is_bobbing(tab, 260, 140)
  tab.press("s")
  expect is_bobbing(tab, 260, 140)
}

test "Undo, Redo, a resize and another tab don't start them" {
  set_time_limit(5m)
  tab = open_with_pair()
  stop(tab)
  for key in ["ctrl+z", "ctrl+shift+z"] {
    tab.press(key)
    expect not is_bobbing(tab, 260, 100)
  }

  for width in [700, 1280] { resize(tab, (width, 800)) }

  second = open_page()
  second.click("Bobber")
  tap_cell(second, 80, 100)
  expect is_bobbing(second, 80, 100) and not is_bobbing(tab, 80, 100)
  expect are_bobbing(tab) == (false, false)
}

test "nor do they prolong a run" {
  set_time_limit(5m)
  tab = open_with_pair()
  wait(20s)
  for key in ["ctrl+z", "ctrl+shift+z"] {
    tab.press(key)
    wait(200ms)
  }

  var changed = saved_design(tab)
  changed.layout.marks.push(:bobber(point(80, 100)))
  store_design(tab, changed)
  wait(4s)
  expect is_bobbing(tab, 80, 100)
  wait(4s)
  expect not is_bobbing(tab, 80, 100)
}

test "a bobber that was undone in the middle of its run comes back at rest" {
  set_time_limit(120s)
  tab = open_with_pair()
  for key in ["ctrl+z", "ctrl+z", "ctrl+shift+z"] {
    wait(200ms)
    tab.press(key)
  }

  expect not is_bobbing(tab, 260, 100) and not shows_bobber(tab, 260, 140)
}

fn pair_is_bobbing(tab: BrowserTab) -> Bool {
  is_first = is_bobbing(tab, 112, 95)
  expect is_bobbing(tab, 112, 129) == is_first
  is_first
}

// The pair is laid out afresh for a tall window, and again for the usual one.
fn resize_and_back(tab: BrowserTab) {
  for width in [500, 1280] {
    resize(tab, (width, 800))
    box = water_box(tab)
    expect (box.height > box.width) == (width == 500)
  }
}

test "left alone, Two bobbers runs for 25 seconds, rests by 30 and is a mirror by 90" {
  set_time_limit(10m)
  tab = open_page()
  visit_scene(tab, "Two bobbers")
  expect tab.is_visible("Calm lanes fan out from the pair. Try Glow.")
  calm = water_color(tab, 800, 416)
  tab.click("Glow")
  wait(25s)
  expect pair_is_bobbing(tab) and water_color(tab, 800, 416).r > 180
  wait(3s)
  expect not pair_is_bobbing(tab)
  expect becomes_true(58s, () => tab.is_visible("Still as a mirror"))
  expect water_color(tab, 800, 416) == calm
  resize_and_back(tab)
  expect not pair_is_bobbing(tab)

  tap_cell(tab, 112, 129)
  expect pair_is_bobbing(tab)
  wait(3400ms)
  tap_cell(tab, 112, 129)
  wait(800ms)
  expect not pair_is_bobbing(tab)
}

test "a resize neither cuts short nor prolongs a ready-made pond's run" {
  set_time_limit(5m)
  tab = open_page()
  visit_scene(tab, "Two bobbers")
  wait(10s)
  resize_and_back(tab)
  wait(14s)
  expect pair_is_bobbing(tab)
  wait(3s)
  expect not pair_is_bobbing(tab)
}

test "Undo back to another pond doesn't start its bobbers" {
  set_time_limit(5m)
  tab = open_page()
  for title in ["Two bobbers", "Two gaps"] { visit_scene(tab, title) }
  if each(false, true) {
    resize(tab, (500, 800))
    tab.resize(1280, 800)
  }

  tab.press("ctrl+z")
  expect not pair_is_bobbing(tab)
}

test "the time for which a tab is hidden counts toward the bobbers' run" {
  set_time_limit(120s)
  (away, is_running) = each((20s, true), (30s, false))
  tab = open_with_pair()
  wait(1s)
  tab.hide()
  wait(away)
  tab.show()
  wait(200ms)
  expect is_bobbing(tab, 260, 100) == is_running
}

test "a small resize leaves a ready-made pond's ripples and count, and a large one starts afresh" {
  set_time_limit(120s)
  tab = open_pond()
  wait(8s)
  expect tab.is_visible("5 splashes")
  resize(tab, (1200, 800))
  expect tab.is_visible("Rippling") and tab.is_visible("5 splashes")
  resize(tab, (900, 800))
  expect tab.is_visible("0 splashes")
  wait(1s)
  expect tab.is_visible("1 splash")
}
