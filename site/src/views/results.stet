// The end of a match, while its best rally is replayed on the court.
import ../rules/commentary { opponent_name }
import ../rules/contest { Contest }
import ../rules/score { Tally }
import ../rules/statistics { Statistics }
import ../state/double_click
import ../state/navigation
import ./practice_screen { PracticeButton }
import ./replay { ReplayBadge, ReplayedWords }

pub view Results(finished: Contest) {
  live totals = Statistics(finished.finished_rallies)

  <ReplayBadge/>
  <aside class="panel">
    <h1 class="banner">{verdict(finished)}</h1>
    <dl class="figures">
      <Figure label="Points won" tally={@totals.points}/>
      <Figure label="Lanes run" tally={@totals.lanes_run}/>
      <Figure label="Tweeners" tally={@totals.tweeners}/>
    </dl>
    // Neither takes the focus, or a second press of Enter would skip the replay.
    <div class="buttons">
      <button
        class="primary"
        on.click={
          double_click.ignore_rest_of(event)
          navigation.start_rematch()
        }
      >
        "Rematch"
      </button>
      <button on.click={navigation.show_lobby()}>"Change opponent"</button>
    </div>
    <PracticeButton/>
    <ReplayedWords opponent={opponent_name(finished.level)}/>
  </aside>
}

fn verdict(finished: Contest) -> Text {
  games = finished.score.games
  opponent = opponent_name(finished.level)
  if finished.score.winner() == :human {
    "You beat {opponent} {games.human}–{games.computer}"
  } else {
    "{opponent} wins {games.computer}–{games.human}"
  }
}

view Figure(label: Str, tally: Tally) {
  <div>
    <dt>{label}</dt>
    <dd><strong>"{tally.human}"</strong> " to {tally.computer}"</dd>
  </div>
}
