// The rules and the word book. They open only from the lobby, so nobody looks up a return
// mid-point.
import fields { Fields }
import extra/data_table { DataTable }
import widgets/dialog
import ../rules/basket { capacity, stars_to_learn }
import ../rules/dictionary { all_words, first_level }
import ../rules/rally { fewest_serve_returns, stranding_run }
import ../rules/round { most_balls }
import ../rules/score { games_to_win }
import ./rally_list { Example }

pub view HowToPlay(on.close) {
  <dialog.Dialog aria-label="How to play" on.close={on.close()}>
    // If the button took the focus, the dialog would open scrolled down to it.
    <h2 tabindex="-1" autofocus>"How to play"</h2>
    <Rule title="Change one letter" before="light" after="night">
      "Type the whole word, and the fifth letter hits it. No word can be played twice in a rally. "
      "A word that's refused costs nothing but time."
    </Rule>
    <Rule title="Make them run" before="share" after="shark">
      "The ball flies down the lane of the new letter. Each lane that a player has to run takes "
      "time off their clock, so aim for the lane with the most arrows."
    </Rule>
    <Rule title="Between the legs" before="lemon" after="melon">
      "You're stranded if you have {stranding_run} or more lanes to run, or no one-letter return is "
      "left. Then you may rearrange all five letters, for a tweener."
    </Rule>
    <p>
      "Scoring is as in tennis, and {games_to_win} games win. Every serve has at least "
      "{fewest_serve_returns} returns. The best rally is the longest, with a tweener counted as three "
      "shots, and it's replayed at the end. Escape pauses."
    </p>
    <div class="rule">
      <h3>"Practice what you missed"</h3>
      <p>
        "If your time runs out on a ball that had a return, it goes in your basket, which keeps up "
        "to {capacity}. Practice feeds you the front {most_balls} just as they came, and lists every "
        "return after each. A return with no hint showing earns a star, and a miss takes the ball's "
        "stars away. At {stars_to_learn} stars it's learned, and until then it goes to the back. "
        "Practice never changes a score, a trophy or your best rally."
      </p>
      <p>
        "In a match, your opponent serves the first starred word in your basket that it knows, that "
        "has at least {fewest_serve_returns} returns and that neither of you has served yet."
      </p>
    </div>
    <footer><button class="primary" on.click={on.close()}>"Got it"</button></footer>
  </dialog.Dialog>
}

view Rule(title: Str, before: Str, after: Str, children: view()) {
  <div class="rule">
    <h3>{title}</h3>
    <Example before={before} after={after}/>
    <p>children()</p>
  </div>
}

data Listing { word: Text, level: Text }
Listing is Fields

fn listings() -> List<Listing> {
  all_words.sorted()
    .filter_map(word => first_level(word).map(level => Listing { word, level: level.title }))
}

pub view WordBook(on.close) {
  live columns = [
    data_table.column("word", "Word"),
    data_table.column("level", "Level", sortable: false, filter: true, searchable: false),
  ]
  live book = data_table.table(listings(), listing => listing.word, @columns)

  <dialog.Dialog class="word-book" aria-label="Word book" on.close={on.close()}>
    <header>
      <h2>"Word book"</h2>
      <button on.click={on.close()}>"Close"</button>
    </header>
    <p>
      "You may play any of these. An opponent knows the words of its own level and those below."
    </p>
    <DataTable table={@book} label="Words" cards={false}/>
  </dialog.Dialog>
}
