import ../rules/commentary { opponent_name }
import ../rules/contest { Contest }
import ./call_bar { CallBar }
import ./rally_list { RallyList }
import ./scoreboard { Scoreboard }

pub view MatchScreen(current: Contest) {
  <aside class="panel">
    <header><h1>"Five Lane Word Tennis"</h1></header>
    <Scoreboard score={current.score} level={current.level}/>
    if current.point() is some(point) {
      <RallyList
        title="This rally"
        played={point.rally}
        shown={point.shots_struck()}
        opponent={opponent_name(current.level)}
      />
    }
  </aside>
  <CallBar current={current}/>
}
