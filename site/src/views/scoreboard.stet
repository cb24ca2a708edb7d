import ../rules/commentary { opponent_name }
import ../rules/dictionary { Level, all_words }
import ../rules/rally { Side }
import ../rules/score { Score, games_to_win }

pub view Scoreboard(score: Score, level: Level) {
  <section class="scoreboard" aria-label="Score">
    <p class="captions">
      <span id="stakes" class.is-tense={score.stakes() is not none}>
        {score.stakes() else "First to {games_to_win} games"}
      </span>
      <span aria-hidden="true">"Games"</span>
      <span aria-hidden="true">"Points"</span>
    </p>
    <ScoreLine
      score={score}
      side={:computer}
      name={opponent_name(level)}
      title={level.title}
      words={level.vocabulary_size()}
    />
    <ScoreLine score={score} side={:human} name="You" title="Challenger" words={all_words.size}/>
  </section>
}

view ScoreLine(score: Score, side: Side, name: Str, title: Str, words: Int) {
  <div class="line">
    <div>
      <strong>{name}</strong>
      if score.server() == side and score.winner() is none {
        <span class="serving" role="img" aria-label="{name} to serve"></span>
      }
      <small>{title} <span class="vocabulary">" · {words.with_commas()} words"</span></small>
    </div>
    <span class="games" role="group" aria-label="Games">"{score.games.get(side)}"</span>
    <span class="points" role="group" aria-label="Points">{score.points_text(side)}</span>
  </div>
}
