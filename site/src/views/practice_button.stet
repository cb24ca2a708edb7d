// The way into practice, from the lobby or the end of a match.
import icons { Icon }
import ../state/missed_balls
import ../state/navigation

// This draws nothing while the basket is empty.
pub view PracticeButton() {
  live count = missed_balls.kept.balls.size

  if @count > 0 {
    <button on.click={navigation.start_practice()}>
      <Icon name={icons.shopping_basket}/>
      "Practice: {@count.with_noun("ball", "balls")}"
    </button>
  }
}
