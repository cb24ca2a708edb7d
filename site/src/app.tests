import test_tabs { css, open_tab, wait }
import ./helpers { colored_letters, far_court, lit_lanes, near_court }

with test_tabs

test "the first court is blue" {
  tab = open_tab("/")
  wait(100ms)
  box = tab.bounding_box(css("#stadium"))
  color = tab.color_at(css("#stadium"), box.width / 2.0, box.height * 0.65)
  expect (color.r, color.g, color.b) == (0x2f, 0x74, 0xb5)
}

test "the exhibition colors each changed letter, and lights its lane on the receiver's side" {
  tab = open_tab("/")
  tab.set_frame_rate(10)

  // The computer turns SCORE into STORE.
  wait(2400ms)
  expect colored_letters(tab) == [1]
  expect lit_lanes(tab, near_court) == [1] and lit_lanes(tab, far_court) == []

  // The person turns that into STARE.
  wait(1100ms)
  expect colored_letters(tab) == [2]
  expect lit_lanes(tab, near_court) == [] and lit_lanes(tab, far_court) == [2]
}
