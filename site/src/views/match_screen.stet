// What goes around the court during a match.
import router
import ../rules/commentary
import ../rules/contest { Contest }
import ../rules/word { Word }
import ../state/pausing
import ./call_bar { CallBar }
import ./courtside { CourtPanel, PauseDialog }
import ./keyboard { Keyboard }
import ./scoreboard { Scoreboard }
import ./sounds { Sounds }

pub view MatchScreen(current: Contest) {
  task ask_before_losing_match {
    run while current.is_under_way()

    await router.ask_before_leaving("Leave the match? Its score will be lost.")
  }

  <CourtPanel><Scoreboard score={current.score} level={current.level}/></CourtPanel>
  <CallBar
    call={commentary.describe(current)}
    onward={if current.score.winner() is not none { "See the best rally" } else { "Next point" }}
    serves={serves_on_offer(current)}
  />
  <Keyboard/>
  <Sounds/>
  if pausing.is_paused { <PauseDialog quit_label="Quit the match"/> }
}

fn serves_on_offer(current: Contest) -> List<Word> {
  :choosing_serve(offers) = current.phase else return []
  offers.map(offer => offer.ball().word)
}
