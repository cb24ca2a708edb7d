// The bar below the court, which says what's happening and what to do next.
import ../rules/commentary { Call }
import ../rules/word { Word }
import ../state/navigation
import ../state/picture
import ../state/session

// `onward` labels the button that leaves a finished point.
pub view CallBar(call: Call, onward: Str, serves: List<Word> = []) {
  live hint = (picture.entry?.turn?.hint).map(pattern => "Coach: try {pattern.upper_ascii()}")
  live remarks = [session.fault?.message, @hint].filter_map(remark => remark)

  <section class="call-bar" aria-label="Umpire">
    <div role="status">
      <h2 id="headline">{call.headline}</h2>
      <p id="detail" class.fault={session.fault is not none}>
        if call.preface is some(preface) { "{preface} " }
        {if @remarks.is_empty() { call.detail } else { @remarks.join(" ") }}
      </p>
    </div>
    <div class="choices">
      for served in serves {
        <button class="serve" on.click={session.play(served)}>{served.upper_ascii()}</button>
      }
      if session.point is some(point) and point.awaits_human() {
        seconds = point.flight.seconds_left()
        <p role="timer" class.fault={seconds <= 3}>"{seconds} s"</p>
      }
      if session.may_leave_point {
        <button class="primary" autofocus on.click={navigation.leave_point()}>{onward}</button>
      }
    </div>
  </section>
}
