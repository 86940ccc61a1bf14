// What fits in the window, and whether the lines under the slots can be read.
import test_tabs { BrowserTab, css }
import ./helpers { open_sample, spell }

with test_tabs

const styles: Str = embed "../style.css"

// A click scrolls its button into view, so this also checks that the page is still at its top.
fn expect_buttons_in_view(tab: BrowserTab, width: Int, height: Int) {
  expect tab.bounding_box(css(".masthead")).y == 0.0
  for label in ["Hint", "Clear", "Lay the reeds"] {
    box = tab.bounding_box(label)
    expect box.x >= 0.0 and box.x + box.width <= F64(width)
    expect box.y + box.height <= F64(height)
  }
}

// A test can't ask for a font's size. So this scales the style sheet's as the scene is scaled, and
// the lines' boxes show that no other rule has shrunk them.
fn expect_readable_lines(tab: BrowserTab) {
  rule = styles.cut_text(".scene .outlook \{ font-size: ").1 else panic("no rule for the lines")
  units = rule.cut_text("px").0.to_float() else panic("no size in the rule")
  scene = tab.bounding_box(css(".scene"))
  pixels = units * min(scene.width / 470.0, scene.height / 455.0)
  expect pixels >= 11.0
  lines = tab.bounding_boxes(css(".outlook"))
  expect lines.size == 5 and lines.all(line => line.height >= pixels)
  for i in 1..5 {
    expect lines[i - 1].x + lines[i - 1].width + 2.0 <= lines[i].x
  }
}

test "the buttons are in view on a laptop and on a phone, before and after a hint" {
  (width, height) = each((1366, 650), (375, 667))
  tab = open_sample()
  tab.resize(width, height)
  expect_buttons_in_view(tab, width, height)
  tab.click("Hint")
  expect_buttons_in_view(tab, width, height)
}

test "the lines under the slots can be read on a phone, blank or typed" {
  tab = open_sample()
  tab.resize(375, 667)
  expect_readable_lines(tab)
  spell(tab, "cabby")
  expect_readable_lines(tab)
}
