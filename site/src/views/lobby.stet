// The first screen, where the person picks an opponent.
import icons { Icon }
import ../rules/commentary { opponent_name }
import ../rules/dictionary { Level }
import ../rules/timing { Pace, human_time }
import ../rules/word { lane_count }
import ../state/navigation
import ../state/profile
import ./help { HowToPlay, WordBook }
import ./pointer { StartButton }
import ./practice_button { PracticeButton }
import ./rally_list { Example }

pub view Lobby() {
  <aside class="panel">
    <h1 class="banner"><span>"Five Lane"</span> " Word Tennis"</h1>
    <Example before="stare" after="start"/>
    <p>
      "Type a word that's one letter different. The ball flies down that letter's lane, and the "
      "farther your opponent runs, the less time they get."
    </p>
    <Opponents/>
    <Paces/>
    <label>
      <input
        type="checkbox"
        role="switch"
        checked={profile.wants_hints}
        on.change={profile.set_hints(checked)}
      />
      "A hint when half my time is gone"
    </label>
    <StartButton class="primary play" autofocus on.press={navigation.start_match()}>
      "Play {opponent_name(profile.level)}"
    </StartButton>
    <footer>
      <PracticeButton/>
      if profile.best_rally is some(best) {
        <button on.click={navigation.show_personal_best()}>
          <Icon name={icons.play}/>
          "Your best rally: {best.shots.size.with_noun("shot", "shots")}"
        </button>
      }
      <HelpButtons/>
    </footer>
  </aside>
}

view HelpButtons() {
  var shows_rules = false
  var shows_words = false

  <div class="buttons">
    <button on.click={@shows_rules = true}>"How to play"</button>
    <button on.click={@shows_words = true}>"Word book"</button>
  </div>
  if @shows_rules { <HowToPlay on.close={@shows_rules = false}/> }
  if @shows_words { <WordBook on.close={@shows_words = false}/> }
}

view Opponents() {
  <div class="opponents" role="group" aria-label="Opponent">
    for level in Level.all {
      <button aria-pressed={level == profile.level} on.click={profile.choose_level(level)}>
        <strong>{opponent_name(level)}</strong>
        if profile.beaten.has(level) {
          <span class="trophy" role="img" aria-label="Beaten"><Icon name={icons.trophy}/></span>
        }
        <small>"{level.title} · {level.vocabulary_size().with_commas()} words"</small>
      </button>
    }
  </div>
}

view Paces() {
  <div class="paces" role="group" aria-label="Pace">
    for pace in Pace.all {
      <button aria-pressed={pace == profile.pace} on.click={profile.choose_pace(pace)}>
        {pace.title}
      </button>
    }
    <small>
      "{seconds_for(0)} seconds if you needn't move, {seconds_for(lane_count - 1)} to cross the court."
    </small>
  </div>
}

fn seconds_for(run: Int) -> F64 { F64(human_time(run, profile.pace)) / 1000.0 }
