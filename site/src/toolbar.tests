import test_tabs { BoundingBox, css, open_blank_tab, wait }
import ./helpers { open_page }

with test_tabs

fn are_apart(a: BoundingBox, b: BoundingBox) -> Bool {
  across = min(a.x + a.width, b.x + b.width) - max(a.x, b.x)
  down = min(a.y + a.height, b.y + b.height) - max(a.y, b.y)
  min(across, down) < 0.1
}

test "on a phone either way up, every control is in sight, easy to tap and clear of the rest" {
  set_time_limit(120s)
  (width, height) = each((360, 740), (800, 390), (568, 320), (640, 360), (667, 375))
  tab = open_blank_tab()
  tab.add_touch_screen()
  tab.resize(width, height)
  tab.visit("/")
  labels: List<Text> =
    Tool.all.map(tool => Text(tool.label)) + ["Undo", "Redo", "Ponds", "Sound", "Glow"]
  controls = labels.map(label => tab.bounding_box(label))
  for box in controls { expect min(box.width, box.height) >= 40.0 }

  boxes = controls + [tab.bounding_box(css("hgroup")), tab.bounding_box(css("#hint"))]
  for i, box in boxes {
    expect 0.0 <= box.x <= F64(width) - box.width and 0.0 <= box.y <= F64(height) - box.height
    expect boxes[..i].all(other => are_apart(box, other))
  }
}

test "on an upright phone, the open menu leaves Undo in reach" {
  set_time_limit(120s)
  tab = open_page()
  for key in ["2", "m", "m"] { tab.press(key) }
  tab.resize(360, 500)
  wait(400ms)
  tab.click("Ponds")
  expect are_apart(tab.bounding_box(css("[role=menu]")), tab.bounding_box("Undo"))
  tab.click("Undo")
  expect tab.is_disabled("Undo")
}
