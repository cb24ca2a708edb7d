// The bar below the court, which says what's happening and what to do next.
import ../rules/commentary { Call }
import ../rules/word { Word }
import ../state/double_click
import ../state/navigation
import ../state/picture
import ../state/session

// `onward` labels the button that leaves a finished point.
pub view CallBar(call: Call, onward: Str, serves: List<Word> = []) {
  live hint = (picture.entry?.turn?.hint).map(pattern => "Coach: try {pattern.upper_ascii()}")
  live remarks = [session.refused?.message, @hint].filter_map(remark => remark)

  <section class="call-bar" aria-label="Umpire">
    <div role="status">
      <h2 id="headline">{call.headline}</h2>
      <p id="detail" class.refused={session.refused is not none}>
        if call.preface is some(preface) { "{preface} " }
        {if @remarks.is_empty() { call.detail } else { @remarks.join(" ") }}
      </p>
    </div>
    <div class="choices">
      for served in serves { <Serve served={served}/> }
      if picture.entry?.turn is some(turn) {
        <p role="timer" class.low={turn.is_clock_low()}>"{turn.seconds_left} s"</p>
      }
      if session.may_leave_point {
        <button
          class="primary"
          autofocus
          on.click={
            double_click.ignore_rest_of(event)
            navigation.leave_point()
          }
        >
          {onward}
        </button>
      }
    </div>
  </section>
}

// A pointer leaves the focus alone, or Enter would serve a word whose click had been ignored.
view Serve(served: Word) {
  var began_too_soon = false

  // A press may be held for a while, and a finger that lands just outside may make only the click.
  fn is_ignored(click: PointerEvent) -> Bool {
    click.click_count > 0 and (@began_too_soon or double_click.is_ignored(click))
  }

  <button
    class="serve"
    on.pointerdown={@began_too_soon = double_click.is_ignored(event)}
    on.mousedown={event.prevent_default()}
    on.click={if not is_ignored(event) { session.play(served) }}
  >
    {served.upper_ascii()}
  </button>
}
