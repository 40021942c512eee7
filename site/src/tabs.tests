// Several tabs, and what one makes of another's saves. What that does to a run of the bobbers is in
// session.tests, and to a pond that's turned in turning.tests.
import random
import test_tabs { BrowserTab, css, open_blank_tab, wait }
import ./helpers {
  is_land, is_land_at_cell, listed, one_stone, open_page, open_pond, pixel_of, pond, save_of,
  save_with_marks, save_with_shelf, saved_design, saved_stones, store_design, tap, tap_cell,
  visit_scene, with_stones,
}
import ./rules/design { Design }
import ./rules/grid { Point, point }
import ./rules/grids { usual_grid }
import ./rules/layout { Layout }
import ./rules/scenes { Scene }

with test_tabs

test "building in an older tab keeps what was built in a newer one" {
  set_time_limit(120s)
  (older, newer) = (open_page(), open_page())
  newer.click("Stone")
  tap(newer, 900, 500)
  older.click("Stone")
  tap(older, 700, 600)
  older.reload()
  expect is_land(older, 900, 500) and is_land(older, 700, 600)
}

test "a pond is removed and put back while the ripples go on, and stays removed in every tab" {
  set_time_limit(5m)
  tab = open_page(saved: save_with_shelf([1, 2, 3].map(with_stones)))

  // This is too small a change for the oval to be laid out again.
  tab.resize(1260, 800)
  wait(2s)
  tab.click("Ponds")
  tab.click("Remove pond 2")
  expect listed(tab) == [1, 3]
  tab.click("Undo")
  expect listed(tab) == [1, 2, 3]
  wait(200ms)
  expect tab.is_visible("Rippling") and tab.is_visible("2 splashes")

  tab.click("Remove pond 2")
  second = open_page()
  second.click("Ponds")
  expect listed(second) == [1, 3]
  second.click("Remove pond 1")
  wait(200ms)
  expect listed(tab) == [3] and tab.is_visible("Rippling") and tab.is_visible("3 splashes")
  tab.reload()
  tab.click("Ponds")
  expect listed(tab) == [3]
}

type Deed = build | choose_pond | bring_back | remove | undo | redo | undo_midway

// It has a pond on its shelf, and steps to undo and to redo.
fn open_for_any_deed() -> BrowserTab {
  tab = open_pond()
  tab.press("3")
  tap(tab, 700, 600)
  visit_scene(tab, "Open water")
  tap(tab, 700, 600)
  tab.click("Undo")
  tab
}

fn Deed.do_in(self, tab: BrowserTab) {
  match self {
    :build => tap(tab, 400, 550)
    :choose_pond => visit_scene(tab, "Echo oval")
    :bring_back => visit_scene(tab, "Your pond")
    :remove => for button in ["Ponds", "Remove pond 1"] { tab.click(button) }
    :undo => tab.press("ctrl+z")
    :redo => tab.press("ctrl+shift+z")
    :undo_midway => {
      tab.point_at(pond, 400, 550)
      tab.pointer_down()
      tab.press("ctrl+z")
    }
  }
}

test "nothing that's done in one tab erases a stone that was set in another" {
  set_time_limit(5m)
  deed = each(Deed.all)
  first = open_for_any_deed()
  second = open_page()
  second.press("2")
  tap(second, 900, 500)
  deed.do_in(first)
  expect saved_stones(first).sum() == 1
}

test "nor does a tab that never heard of the stone, even by an Undo afterward" {
  set_time_limit(5m)
  deed = each(Deed.all)
  tab = open_for_any_deed()
  tab.store(:local, "pond", one_stone, is_heard: false)
  deed.do_in(tab)
  expect saved_stones(tab).sum() == 1
  tab.press("ctrl+z")
  expect saved_stones(tab).sum() == 1
}

test "a tab that missed a save acts on the pond that was picked, even in the middle of a mark" {
  set_time_limit(5m)
  tab = open_page(saved: save_with_shelf([2, 3].map(with_stones)))
  missed = Design { layout: with_stones(9), scene: none, shelf: [2, 3].map(with_stones) }
  store_design(tab, missed, is_heard: false)
  for key in ["2", "m"] { tab.press(key) }
  tab.click("Ponds")
  tab.click(each(css(".own:last-child .remove"), css(".own:last-child .choose")))
  expect [9, 2, 3].map(count => is_shelved(tab, count)) == [true, true, false]
  tab.click("Undo")
  expect [9, 2, 3].all(count => is_shelved(tab, count))
}

fn is_shelved(tab: BrowserTab, stones: Int) -> Bool {
  saved_design(tab).shelf.has(with_stones(stones))
}

test "a tab whose save was refused keeps a pond that was built in another meanwhile" {
  set_time_limit(120s)
  first = open_pond()
  first.press("2")
  first.set_storage_full(true)
  tap(first, 400, 550)
  first.set_storage_full(false)
  second = open_page()
  second.press("2")
  tap(second, 900, 500)
  tap(first, 700, 600)
  expect saved_stones(first) == [2, 1]
}

// Each tab of a real browser has its own copy of the storage, which is behind while the tab is
// busy. A test's tabs are never behind, so those below have a browser each, and their writes are
// passed on late.
data Write { by: Size, key: Text, text: Text? }

// `heard` is how many of the writes have reached the tab.
data Side { tab: BrowserTab, stored: Map<Text, Text>, heard: Size = 0 }

data Tabs { sides: List<Side>, writes: List<Write> = [] }

fn stored_in(tab: BrowserTab) -> Map<Text, Text> {
  Map.of(tab.stored_keys(:local), key => (key, tab.stored(:local, key) else ""))
}

fn own_pond() -> Text { save_with_marks([:stroke(:shallows, [point(100, 60)])]) }

// Both open the same save, with Stone in hand.
fn Tabs.new(saved: Text) -> Tabs {
  sides: List<Side> = ["first", "second"].map(browser => {
    tab = open_page(saved: saved, browser: browser, frame_rate: 1, run_for: 0s)
    tab.press("2")
    Side { tab, stored: stored_in(tab) }
  })

  Tabs { sides }
}

// Takes some steps in one tab, which the other doesn't yet hear of.
fn Tabs.act(edit self, side: Size, steps: fn(BrowserTab)) {
  steps(@sides[side].tab)
  wait(5ms)
  before = replace(edit @sides[side].stored, stored_in(@sides[side].tab))
  for key, text in @sides[side].stored {
    if before.get(key) != text { @writes.push(Write { by: side, key, text }) }
  }

  for key, _ in before {
    if not @sides[side].stored.has(key) { @writes.push(Write { by: side, key, text: none }) }
  }
}

// Passes on the next write, unless the tab has already written over it.
fn Tabs.hear(edit self, side: Size) {
  write = copy (@writes.get(@sides[side].heard) else return)
  is_covered = @writes[@sides[side].heard..].any(it => it.by == side and it.key == write.key)
  @sides[side].heard += 1
  if is_covered { return }
  _ = @sides[side].stored.swap_remove(write.key)
  if write.text is some(text) { @sides[side].stored[write.key] = text }
  @act(side, tab => tab.store(:local, write.key, write.text))
}

fn Tabs.catch_up(edit self) {
  while @sides.find_where(side => side.heard < @writes.size) is some(side) { @hear(side) }
}

// A new visit, in which nothing is left of either tab but what it wrote.
fn Tabs.reopen(self) -> BrowserTab {
  tab = open_blank_tab(browser: "later")
  tab.set_frame_rate(1)
  for write in @writes { tab.store(:local, write.key, write.text) }
  tab.visit("/")
  tab
}

const columns = [50.0, 74.0, 98.0]

test "a stone in a tab that's behind joins those that the other has saved, even if that has closed" {
  set_time_limit(5m)
  var tabs = Tabs(own_pond())
  tabs.act(0, tab => tap_cell(tab, columns[0], 185))
  tabs.catch_up()
  for column in columns[1..] { tabs.act(0, tab => tap_cell(tab, column, 185)) }
  tabs.act(1, tab => tap_cell(tab, 280, 60))
  later = tabs.reopen()
  tabs.catch_up()
  for tab in [tabs.sides[0].tab, tabs.sides[1].tab, later] {
    expect columns.all(column => is_land_at_cell(tab, column, 185))
      and is_land_at_cell(tab, 280, 60)
  }

  expect tabs.sides.all(side => saved_stones(side.tab) == [4])
}

test "a pond that a tab hadn't heard of is kept, and what's then undone or removed stays gone" {
  set_time_limit(5m)
  var tabs = Tabs(own_pond())
  for column in columns { tabs.act(0, tab => tap_cell(tab, column, 185)) }
  tabs.act(0, tab => visit_scene(tab, "Open water"))
  for column in columns[1..] { tabs.act(0, tab => tap_cell(tab, column, 140)) }
  tabs.act(1, tab => tap_cell(tab, 280, 60))
  tabs.catch_up()
  expect tabs.sides.all(side => saved_stones(side.tab) == [4, 2])

  tabs.act(0, tab => tap_cell(tab, 280, 130))
  for button in ["Undo", "Ponds", "Remove pond 1"] { tabs.act(0, tab => tab.click(button)) }
  tabs.catch_up()
  expect tabs.sides.all(side => saved_stones(side.tab) == [4])
  later = tabs.reopen()
  later.click("Ponds")
  expect not is_land_at_cell(later, 280, 130) and not later.is_visible("Remove pond 1")
}

test "two tabs that each make a first mark in a ready-made pond leave a pond each" {
  set_time_limit(5m)
  var tabs = Tabs(save_of(Design { layout: Scene.open.layout(usual_grid), scene: :open }))
  tabs.act(0, tab => tap_cell(tab, 80, 140))
  tabs.act(1, tab => tap_cell(tab, 260, 140))
  later = tabs.reopen()
  expect is_land_at_cell(later, 260, 140) and not is_land_at_cell(later, 80, 140)
  later.click("Ponds")
  expect listed(later) == [1]
  later.click(css(".own .choose"))
  expect is_land_at_cell(later, 80, 140) and not is_land_at_cell(later, 260, 140)
  expect saved_stones(later) == [1, 1]
}

test "a mark under the pointer isn't dropped when the other tab's save arrives" {
  set_time_limit(5m)
  is_dropped = each(false, true)
  var tabs = Tabs(own_pond())
  tab = tabs.sides[1].tab
  (x, y) = pixel_of(tab, 280, 60)
  tab.point_at(pond, x, y)
  tab.pointer_down()
  tabs.act(0, other => tap_cell(other, 50, 185))
  tabs.catch_up()
  if is_dropped { tab.press("escape") }
  tab.pointer_up()
  expect is_land_at_cell(tab, 50, 185) and is_land_at_cell(tab, 280, 60) != is_dropped
  expect saved_stones(tab) == [if is_dropped { 1 } else { 2 }]
}

test "notes are forgotten after an hour, but not one that the save has missed, even for room" {
  set_time_limit(5m)
  var tabs = Tabs(own_pond())
  tabs.act(0, tab => tap_cell(tab, 50, 185))
  tabs.act(1, tab => tap_cell(tab, 280, 60))
  for side in tabs.sides { side.tab.close() }
  later = tabs.reopen()
  later.hide()
  wait(61m)
  later.show()
  later.press("2")
  if each(false, true) {
    later.set_storage_full(true)
    tap_cell(later, 74, 185)
    expect later.is_visible(css("#unsaved")) and notes_in(later) == 1
    later.set_storage_full(false)
    later.reload()
    later.press("2")
  }

  for column in columns[1..] { tap_cell(later, column, 185) }
  expect saved_stones(later) == [4] and notes_in(later) == 2
}

fn notes_in(tab: BrowserTab) -> Int {
  tab.stored_keys(:local).count(key => key.starts_with("pond.note/"))
}

type Move = build | build_and_undo | choose_pond | bring_back | remove | hear_some | hear_all

fn stones_in(ponds: [Layout]) -> List<Point> {
  ponds.flat_map(layout => layout.stones().map(stone => stone.center.map(it => it.round())))
}

test "whatever two tabs do, however far behind, a stone goes only if it's undone or removed" {
  set_time_limit(10m)
  var chance = random.new(each(0..4)), tabs = Tabs(own_pond())
  var kept = List<Point>(), undone = List<Point>()
  for step in 0..24 {
    side = Size(chance.below(2))
    spot = point(60.0 + 30.0 * F64(step % 8), 140.0 + 15.0 * F64(step / 8))
    shelf = saved_design(tabs.sides[side].tab).shelf
    move = if step % 3 == 0 { Move.build } else { Move.all[chance.below(Move.all.size)] }
    match move {
      :build => {
        tabs.act(side, tab => tap_cell(tab, spot.x, spot.y))
        kept.push(spot)
      }
      :build_and_undo => {
        tabs.act(side, tab => tap_cell(tab, spot.x, spot.y))
        tabs.act(side, tab => tab.press("ctrl+z"))
        undone.push(spot)
      }
      :choose_pond => tabs.act(side, tab => visit_scene(tab, "Open water"))
      :bring_back | :remove if shelf.is_empty() => continue
      :bring_back => tabs.act(side, tab => visit_scene(tab, "Your pond"))
      :remove => {
        for button in ["Ponds", "Remove pond 1"] { tabs.act(side, tab => tab.click(button)) }
        tabs.act(side, tab => tab.press("escape"))
        kept.retain(stone => not stones_in(shelf[..1]).has(stone))
      }
      :hear_some => for _ in 0..3 { tabs.hear(side) }
      :hear_all => while tabs.sides[side].heard < tabs.writes.size { tabs.hear(side) }
    }
  }

  // A choice of pond saves all that this tab has found.
  later = tabs.reopen()
  visit_scene(later, "Open water")
  tabs.catch_up()
  for tab in [tabs.sides[0].tab, tabs.sides[1].tab, later] {
    stones = stones_in(saved_design(tab).ponds())
    expect kept.filter(stone => not stones.has(stone)) == []
    expect undone.filter(stone => stones.has(stone)) == []
  }

  expect saved_design(tabs.sides[0].tab) == saved_design(tabs.sides[1].tab)
}
