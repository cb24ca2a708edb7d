// What goes around the court during a round of practice.
import icons { Icon }
import ../rules/basket { stars_to_learn }
import ../rules/commentary { opponent_name }
import ../state/pausing
import ../state/practice { Practice }
import ./call_bar { CallBar }
import ./courtside { CourtPanel, PauseDialog }
import ./keyboard { Keyboard }
import ./return_list { ReturnList }
import ./sounds { Sounds }

pub view PracticeScreen(current: Practice) {
  round = current.round

  <CourtPanel><Progress current={current}/></CourtPanel>
  if round.point.is_over() {
    <ReturnList rally={round.ball().rally} mine={round.reply()}/>
  }
  <CallBar
    call={commentary.describe_practice(round, current.award())}
    onward={if round.is_on_last_ball() { "End the round" } else { "Next ball" }}
  />

  // A phone needs the room for the list.
  if not round.point.is_over() { <Keyboard/> }
  <Sounds key={round.index}/>
  if pausing.is_paused { <PauseDialog quit_label="Quit practice"/> }
}

view Progress(current: Practice) {
  live opponent = current.round.ball().opponent
  live stars = current.stars()

  <section class="progress" aria-label="Practice">
    <h2 id="ball-number">"Ball {current.round.index + 1} of {current.round.balls.size}"</h2>
    <div>
      <strong>{opponent_name(@opponent)}</strong>
      <small>{@opponent.title}</small>
      <span class="stars" role="img" aria-label="{@stars} of {stars_to_learn} stars">
        for star in 0..stars_to_learn {
          <span class.earned={star < @stars}><Icon name={icons.star}/></span>
        }
      </span>
    </div>
  </section>
}
