// Making the same press with a mouse or with a finger.
import test_tabs { BrowserTab }

pub type Pointer = mouse | finger

pub fn Pointer.go_down(self, tab: BrowserTab, target: Str, x: F64 = 10.0, y: F64 = 10.0) {
  if self == :finger { return tab.finger_down(target, x, y) }
  tab.point_at(target, x, y)
  tab.pointer_down()
}

pub fn Pointer.come_up(self, tab: BrowserTab) {
  if self == :finger { tab.finger_up() } else { tab.pointer_up() }
}

pub fn Pointer.press(self, tab: BrowserTab, target: Str) {
  if self == :finger { tab.tap(target) } else { tab.click(target) }
}
