// A round of practice: the way into it, its screen and its end.
import icons { Icon }
import ../rules/basket { stars_to_learn }
import ../rules/commentary { opponent_name }
import ../rules/round { Round }
import ../state/missed_balls
import ../state/navigation
import ../state/practice
import ../state/session
import ./call_bar { CallBar }
import ./courtside { CourtPanel, PauseDialog }
import ./keyboard { Keyboard }
import ./return_list { ReturnList }
import ./sounds { Sounds }

// This draws nothing while the basket is empty.
pub view PracticeButton() {
  live count = missed_balls.kept.balls.size

  if @count > 0 {
    <button on.click={navigation.start_practice()}>
      <Icon name={icons.shopping_basket}/>
      "Practice: {@count.with_noun("ball", "balls")}"
    </button>
  }
}

pub view PracticeScreen(current: Round) {
  <CourtPanel><Progress current={current}/></CourtPanel>
  if current.point.is_over() {
    <ReturnList rally={current.ball().rally} mine={current.reply()}/>
  }
  <CallBar
    call={commentary.describe_practice(current, practice.award)}
    onward={if current.is_on_last_ball() { "End the round" } else { "Next ball" }}
  />

  // A phone needs the room for the list.
  if not current.point.is_over() { <Keyboard/> }
  <Sounds key={current.index}/>
  if session.is_paused { <PauseDialog quit_label="Quit practice"/> }
}

view Progress(current: Round) {
  live opponent = current.ball().opponent

  <section class="progress" aria-label="Practice">
    <h2 id="ball-number">"Ball {current.index + 1} of {current.balls.size}"</h2>
    <div>
      <strong>{opponent_name(@opponent)}</strong>
      <small>{@opponent.title}</small>
      <span class="stars" role="img" aria-label="{practice.stars} of {stars_to_learn} stars">
        for star in 0..stars_to_learn {
          <span class.earned={star < practice.stars}><Icon name={icons.star}/></span>
        }
      </span>
    </div>
  </section>
}

pub view RoundResults(finished: Round) {
  live missed = finished.outcomes.count(outcome => outcome == :missed)

  <aside class="panel">
    <h1 class="banner">"Round over"</h1>
    <dl class="figures">
      <div><dt>"Returned"</dt><dd><strong>"{finished.outcomes.size - @missed}"</strong></dd></div>
      <div><dt>"Missed"</dt><dd><strong>"{@missed}"</strong></dd></div>
      <div><dt>"Learned"</dt><dd><strong>"{practice.learned}"</strong></dd></div>
    </dl>
    // Neither takes the focus, or a second press of Enter would skip the figures.
    <div class="buttons">
      if not missed_balls.kept.balls.is_empty() {
        <button class="primary" on.click={navigation.start_practice()}>"Another round"</button>
      }
      <button on.click={navigation.show_lobby()}>"Back to the lobby"</button>
    </div>
  </aside>
}
