// Every legal return of a practice ball, which covers the court once the ball has gone by.
import fields { Fields }
import extra/data_table { Query }
import ../rules/debrief
import ../rules/rally { Rally }
import ../rules/word { Word }
import ../state/navigation

data Listing { word: Text, lane: Int, run: Int, replies: Int, is_tweener: Bool }
Listing is Fields

fn listings(rally: Rally) -> List<Listing> {
  debrief.list_returns(rally).map(entry => Listing {
    word: entry.shot.word,
    lane: entry.shot.lane + 1,
    run: entry.run,
    replies: entry.replies,
    is_tweener: entry.shot.stroke == :tweener,
  })
}

pub view ReturnList(rally: Rally, mine: Word?) {
  // This is worked out once, since it searches the word list for each return.
  var rows = listings(rally)

  live title = "{@rows.size.with_noun("return", "returns")} of {rally.ball().word.upper_ascii()}"
  live columns = [
    data_table.column("word", "Word", sortable: false),
    data_table.column("lane", "Lane", sortable: false),
    data_table.column("run", "Run", sortable: false),
    data_table.column("replies", "Replies", sortable: false),
  ]
  live table = data_table.table(@rows, row => row.word, @columns, Query { page_size: @rows.size })

  // The table takes the focus if it's clicked or scrolled, and Enter should still move on.
  <section class="returns" on.keydown.enter={if not event.repeat { navigation.leave_point() }}>
    <h2>{@title}</h2>
    <p>"How far each makes your opponent run, and how many replies it leaves."</p>
    <data_table.Table table={@table} label={@title} cards={false}>
      view cell(row, field) {
        if field == "word" {
          <div class="word">
            <b>{row.word.upper_ascii()}</b>
            if row.word == mine { <strong class="mine">"yours"</strong> }
            if row.is_tweener { <strong>"tweener"</strong> }
          </div>
        } else {
          {@table.cell_text(row, field)}
        }
      }
    </data_table.Table>
  </section>
}
