// The rules for a mouse or a finger, and the buttons that keep them.
//
// One double click or double tap never also serves a word or types a letter. So a button whose
// click can put a serve or a key under the pointer has to be a `StartButton`. Those that start a
// round needn't be, since a round has no serves, and takes no letters until its first ball is hit,
// which is after `time_ignored`. Resume mustn't be, since the clock may be running.
//
// A click or a tap never changes what Enter does. So a button that stays on the court after it's
// pressed has to `keep_focus`, or Enter would press it again.

// This is in milliseconds, by the events' own times, which a stall in the page doesn't shift.
const time_ignored = 400.0

var ignored_until = 0.0

// A click can also come from Enter or the space bar.
fn is_by_pointer(click: PointerEvent) -> Bool { click.click_count > 0 }

fn is_too_soon(press: PointerEvent) -> Bool { press.time_stamp < @ignored_until }

// Has the serves and the keys ignore the second half of a double click.
pub fn ignore_rest_of(click: PointerEvent) {
  if is_by_pointer(click) { @ignored_until = click.time_stamp + time_ignored }
}

// This is for `on.mousedown`, which is where a click or a tap would move the focus.
pub fn keep_focus(mousedown: PointerEvent) { mousedown.prevent_default() }

pub view StartButton(on.press, children: view(), ...button) {
  <button
    on.click={
      ignore_rest_of(event)
      on.press()
    }
    ...
  >
    children()
  </button>
}

// A serve counts at its click, unless the press went down too soon. It may have been held for a
// while, and a finger that lands just outside may make only the click, so both times are checked.
pub view ServeButton(on.press, children: view(), ...button) {
  var began_too_soon = false

  <button
    on.pointerdown={@began_too_soon = is_too_soon(event)}
    on.mousedown={keep_focus(event)}
    on.click={
      if is_by_pointer(event) and (@began_too_soon or is_too_soon(event)) { return }
      on.press()
    }
    ...
  >
    children()
  </button>
}

// A key counts as it goes down, since a touch that slides, or overlaps another, makes no click.
pub view KeyButton(on.press, children: view(), ...button) {
  <button
    on.pointerdown={if event.button == 0 and not is_too_soon(event) { on.press() }}
    on.mousedown={keep_focus(event)}
    on.click={if not is_by_pointer(event) { on.press() }}
    ...
  >
    children()
  </button>
}
