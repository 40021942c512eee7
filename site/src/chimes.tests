import test_tabs { wait }
import ./helpers { open_page }

test "a hard splash is lower and louder than a soft one, and each sounds from its own side" {
  area = Grid { columns: 101, rows: 50 }
  hard = note_for(Splash { cell: 101, strength: 750 }, area)
  soft = note_for(Splash { cell: 201, strength: 200 }, area)
  expect (hard.frequency, soft.frequency) == (293.66, 783.99) and hard.volume > 2.0 * soft.volume
  expect (hard.pan, soft.pan) == (-0.5, 0.5)
}

test "sound is off until it's asked for, and the pond goes on with it" with test_tabs {
  tab = open_page()
  expect tab.attribute("Sound", "aria-pressed") == "false"
  tab.click("Sound")
  wait(1s)
  expect tab.attribute("Sound", "aria-pressed") == "true" and tab.is_visible("1 splash")
}
