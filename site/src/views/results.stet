// The end of a match or a round.
import ../rules/commentary { opponent_name }
import ../rules/contest { Contest }
import ../rules/statistics { Statistics }
import ../state/missed_balls
import ../state/navigation
import ../state/practice { Practice }
import ./pointer { StartButton }
import ./practice_button { PracticeButton }
import ./replay { ReplayBadge, ReplayedWords }

// The court replays the match's best rally meanwhile.
pub view MatchResults(finished: Contest) {
  live totals = Statistics(finished.finished_rallies)

  <ReplayBadge/>
  <aside class="panel">
    <h1 class="banner">{verdict(finished)}</h1>
    <dl class="figures">
      <Figure label="Points won" count={@totals.points.human} against={@totals.points.computer}/>
      <Figure
        label="Lanes run"
        count={@totals.lanes_run.human}
        against={@totals.lanes_run.computer}
      />
      <Figure label="Tweeners" count={@totals.tweeners.human} against={@totals.tweeners.computer}/>
    </dl>
    // Neither takes the focus, or a second press of Enter would skip the replay.
    <div class="buttons">
      <StartButton class="primary" on.press={navigation.start_rematch(finished)}>
        "Rematch"
      </StartButton>
      <button on.click={navigation.show_lobby()}>"Change opponent"</button>
    </div>
    <PracticeButton/>
    <ReplayedWords opponent={opponent_name(finished.level)}/>
  </aside>
}

fn verdict(finished: Contest) -> Text {
  games = finished.score.games
  opponent = opponent_name(finished.level)
  if finished.score.winner() == :human {
    "You beat {opponent} {games.human}–{games.computer}"
  } else {
    "{opponent} wins {games.computer}–{games.human}"
  }
}

pub view RoundResults(finished: Practice) {
  live missed = finished.round.outcomes.count(outcome => outcome == :missed)

  <aside class="panel">
    <h1 class="banner">"Round over"</h1>
    <dl class="figures">
      <Figure label="Returned" count={finished.round.outcomes.size - @missed}/>
      <Figure label="Missed" count={@missed}/>
      <Figure label="Learned" count={finished.count_learned()}/>
    </dl>
    // Neither takes the focus, or a second press of Enter would skip the figures.
    <div class="buttons">
      if not missed_balls.kept.balls.is_empty() {
        <button class="primary" on.click={navigation.start_practice()}>"Another round"</button>
      }
      <button on.click={navigation.show_lobby()}>"Back to the lobby"</button>
    </div>
  </aside>
}

view Figure(label: Str, count: Int, against: Int? = none) {
  <div>
    <dt>{label}</dt>
    <dd>
      <strong>"{count}"</strong>
      if against is some(other) { " to {other}" }
    </dd>
  </div>
}
