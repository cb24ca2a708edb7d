// What goes around the court during a round of practice.
import icons { Icon }
import ../rules/basket { stars_to_learn }
import ../rules/commentary { opponent_name }
import ../rules/round { Round }
import ../state/pausing
import ../state/practice
import ./call_bar { CallBar }
import ./courtside { CourtPanel, PauseDialog }
import ./keyboard { Keyboard }
import ./return_list { ReturnList }
import ./sounds { Sounds }

pub view PracticeScreen(current: Round) {
  <CourtPanel><Progress current={current}/></CourtPanel>
  if current.point.is_over() {
    <ReturnList rally={current.ball().rally} mine={current.reply()}/>
  }
  <CallBar
    call={commentary.describe_practice(current, practice.award)}
    onward={if current.is_on_last_ball() { "End the round" } else { "Next ball" }}
  />

  // A phone needs the room for the list.
  if not current.point.is_over() { <Keyboard/> }
  <Sounds key={current.index}/>
  if pausing.is_paused { <PauseDialog quit_label="Quit practice"/> }
}

view Progress(current: Round) {
  live opponent = current.ball().opponent

  <section class="progress" aria-label="Practice">
    <h2 id="ball-number">"Ball {current.index + 1} of {current.balls.size}"</h2>
    <div>
      <strong>{opponent_name(@opponent)}</strong>
      <small>{@opponent.title}</small>
      <span class="stars" role="img" aria-label="{practice.stars} of {stars_to_learn} stars">
        for star in 0..stars_to_learn {
          <span class.earned={star < practice.stars}><Icon name={icons.star}/></span>
        }
      </span>
    </div>
  </section>
}
