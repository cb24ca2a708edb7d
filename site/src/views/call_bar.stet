// The bar below the court, which says what's happening and what to do next.
import ../rules/commentary { Call }
import ../rules/word { Word }
import ../state/navigation
import ../state/picture
import ../state/session
import ../state/typing
import ./pointer { ServeButton, StartButton }

// `onward` labels the button that leaves a finished point.
pub view CallBar(call: Call, onward: Str, serves: List<Word> = []) {
  live hint = (picture.entry?.turn?.hint).map(pattern => "Coach: try {pattern.upper_ascii()}")
  live remarks = [typing.refused?.message, @hint].filter_map(remark => remark)

  <section class="call-bar" aria-label="Umpire">
    <div role="status">
      <h2 id="headline">{call.headline}</h2>
      <p id="detail" class.refused={typing.refused is not none}>
        if call.preface is some(preface) { "{preface} " }
        {if @remarks.is_empty() { call.detail } else { @remarks.join(" ") }}
      </p>
    </div>
    <div class="choices">
      for served in serves {
        <ServeButton class="serve" on.press={typing.play(served)}>
          {served.upper_ascii()}
        </ServeButton>
      }
      if picture.entry?.turn is some(turn) {
        <p role="timer" class.low={turn.is_clock_low()}>"{turn.seconds_left} s"</p>
      }
      if session.may_leave_point {
        <StartButton class="primary" autofocus on.press={navigation.leave_point()}>
          {onward}
        </StartButton>
      }
    </div>
  </section>
}
