import ../paint/colors { lane_colors }
import ../rules/rally { Rally }

// The first `shown` words of a rally, with the latest on top. The serve is shot 1.
pub view RallyList(title: Str, played: Rally, shown: Int, opponent: Str, person: Str = "You") {
  <section class="rally" aria-label="Rally">
    <h2>{title}</h2>
    <ol reversed>
      for index in reverse 0..shown {
        shot = played.shots[index]
        <li>
          <span class="shot-number">"{index + 1}"</span>
          <span class="hitter">
            if played.hitter(index) == :human { {person} } else { {opponent} }
          </span>
          <Letters text={shot.word} before={played.shots[max(index - 1, 0)].word}/>
          <span class="note" class.tweener={shot.stroke == :tweener}>
            {describe_shot(played, index)}
          </span>
        </li>
      }
    </ol>
  </section>
}

fn describe_shot(played: Rally, index: Int) -> Text {
  run = if played.run_for(index) == 0 { "no run" } else { "{played.run_for(index)}-lane run" }
  match played.shots[index].stroke {
    :serve => "serve"
    :tweener => "tweener,\n{run}"
    :ordinary => run
  }
}

pub view Example(before: Str, after: Str) {
  <div class="example">
    <Letters text={before} before={before}/>
    "→"
    <Letters text={after} before={before}/>
  </div>
}

// A word, in which each letter that differs from the word before has its lane's color.
view Letters(text: Str, before: Str) {
  <span class="letters" role="img" aria-label={text}>
    for lane, letter in text.upper_ascii().bytes key lane {
      <b class.changed={text[lane] != before[lane]} style.--lane={lane_colors[lane]}>
        "{Char(letter)}"
      </b>
    }
  </span>
}
