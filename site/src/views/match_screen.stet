import ../rules/commentary
import ../rules/contest { Contest }
import ../rules/word { Word }
import ../state/pausing
import ../state/session
import ./call_bar { CallBar }
import ./courtside { CourtPanel, PauseDialog }
import ./keyboard { Keyboard }
import ./scoreboard { Scoreboard }
import ./sounds { Sounds }

pub view MatchScreen(current: Contest) {
  <CourtPanel><Scoreboard score={current.score} level={current.level}/></CourtPanel>
  <CallBar
    call={commentary.describe(current)}
    onward={if session.is_match_over { "See the best rally" } else { "Next point" }}
    serves={serves_on_offer(current)}
  />
  <Keyboard/>
  <Sounds/>
  if pausing.is_paused { <PauseDialog quit_label="Quit the match"/> }
}

fn serves_on_offer(current: Contest) -> List<Word> {
  :choosing_serve(offers) = current.phase else return []
  offers.map(offer => offer.ball().word)
}
