// The bar below the court, which says what's happening and what to do next.
import ../rules/commentary
import ../rules/contest { Contest }
import ../state/navigation
import ../state/picture
import ../state/session

pub view CallBar(current: Contest) {
  live call = commentary.describe(current)
  live hint = (picture.entry?.turn?.hint).map(pattern => "Coach: try {pattern.upper_ascii()}")
  live remarks = [session.fault?.message, @hint].filter_map(remark => remark)

  <section class="call-bar" aria-label="Umpire">
    <div role="status">
      <h2 id="headline">{@call.headline}</h2>
      <p id="detail" class.fault={session.fault is not none}>
        {if @remarks.is_empty() { @call.detail } else { @remarks.join(" ") }}
      </p>
    </div>
    <div class="choices">
      match current.phase {
        :choosing_serve(offers) => {
          for offer in offers key offer.ball().word {
            served = offer.ball().word
            <button class="serve" on.click={session.play(served)}>{served.upper_ascii()}</button>
          }
        }
        :playing(point) => {
          seconds = point.flight.seconds_left()
          if point.awaits_human() {
            <p role="timer" class.fault={seconds <= 3}>"{seconds} s"</p>
          }
        }
        :point_over(_) => {
          if session.may_leave_point {
            <button class="primary" autofocus on.click={navigation.leave_point()}>
              if session.is_match_over { "See the best rally" } else { "Next point" }
            </button>
          }
        }
      }
    </div>
  </section>
}
