// A click can put a serve or a key under the pointer, and its second half mustn't press that.

// This is in milliseconds, by the events' own times, which a stall in the page doesn't shift.
const time_ignored = 400.0

var ignored_until = 0.0

// A click that no pointer made, as when it comes from Enter, has no second half.
pub fn ignore_rest_of(click: PointerEvent) {
  if click.click_count > 0 { @ignored_until = click.time_stamp + time_ignored }
}

pub fn is_ignored(press: PointerEvent) -> Bool { press.time_stamp < @ignored_until }
