// How a basket is written down to be kept.
import json { Json, RawJson }
import ./basket { Ball, Basket, Stars }
import ./dictionary { Level }
import ./rally_text

// Each ball is decoded by itself, so that a damaged one doesn't take the others with it.
pub data SavedBasket { balls: List<RawJson> = [] }
pub SavedBasket is Json

// The rally is as `rally_text.write` gives it.
data SavedBall { rally: Text, opponent: Level, stars: Stars }
SavedBall is Json { is_saved = true }

pub fn write(kept: Basket) -> SavedBasket {
  SavedBasket { balls: kept.balls.map(ball => json.encode_raw(write_ball(ball))) }
}

// This leaves out any ball that breaks a rule.
pub fn parse(saved: SavedBasket) -> Basket {
  var kept = Basket()
  for entry in saved.balls {
    written = json.try_decode<SavedBall>(entry.text()) else continue
    kept.add(parse_ball(written) else continue)
  }

  kept
}

fn write_ball(ball: Ball) -> SavedBall {
  SavedBall { rally: rally_text.write(ball.rally), opponent: ball.opponent, stars: ball.stars }
}

fn parse_ball(saved: SavedBall) -> Ball? {
  Ball.of(try rally_text.parse(saved.rally), saved.opponent, stars: saved.stars)
}

pub proof fn ball_reads_back_as_written(ball: Ball) { claim parse_ball(write_ball(ball)) == ball }
