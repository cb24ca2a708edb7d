// Choosing words to serve.
import random { Rng }
import ./basket { Ball, Basket }
import ./dictionary { Level }
import ./rally { Rally, Shot, Side, fewest_serve_returns }
import ./rulebook
import ./word { Word }

// Draws `count` different serves. The rules only ask for three legal returns, but three obscure
// ones would be an ace. So these are everyday words with everyday returns, which every level knows.
//
// The person is offered only serves that can't lose at once. The computer's can, since finding the
// winning return is a fair reward.
pub fn draw(server: Side, count: Size, edit rng: Rng) -> List<Rally> {
  claim result.size == count and are_everyday_serves(result, server)
  claim if server == :human {
    every serve in result { rulebook.is_safe_serve(serve.shots) }
  }

  var candidates = dictionary.all_words.filter(word => Level.rookie.knows(word))
  var serves = List<Rally>()
  while serves.size < count {
    invariant every word in candidates { Level.rookie.knows(word) }
    invariant serves.size <= count and are_everyday_serves(serves, server)
    invariant if server == :human {
      every serve in serves { rulebook.is_safe_serve(serve.shots) }
    }

    candidate = candidates.swap_remove(rng.below(candidates.size))

    // The word list has no repeats, but with this the proof needn't know that.
    if serves.any(drawn => drawn.ball().word == candidate) { continue }
    serve = Rally.serve(server, candidate) else continue
    everyday_returns = serve.legal_returns().count(reply => Level.rookie.knows(reply))
    if everyday_returns < fewest_serve_returns { continue }
    if server == :computer or not can_lose_at_once(serve) { serves.push(serve) }
  }

  serves
}

fn can_lose_at_once(serve: Rally) -> Bool {
  proved require serve.shots.size == 1
  claim result == not rulebook.is_safe_serve(serve.shots)

  serve.legal_returns().any(reply => serve.count_replies(reply) == 0)
}

// The computer's serve of the first starred word that hasn't begun one of the match's rallies.
//
// A ball may have come from a stronger opponent, or from the middle of a rally. So this also skips
// a word that's above the level, or that has too few returns to be a serve.
pub fn pick_from_basket(kept: Basket, level: Level, played: [Rally]) -> Rally? {
  claim (result is none) == has_none_due(kept.balls, level, played)
  claim if result is some(serve) {
    serve.server == :computer
      and serve.shots.size == 1
      and is_first_due(serve.shots[0].word, kept.balls, level, played)
  }

  for ball in kept.balls {
    if ball.stars == 0 or not level.knows(ball.word()) { continue }
    if played.any(rally => rally.shots[0].word == ball.word()) { continue }
    if Rally.serve(:computer, ball.word()) is some(serve) { return serve }
  }

  none
}

// The rest of this file is only for the claims.

pub spec fn was_served(word: Word, played: [Rally]) -> Bool {
  any rally in played { rally.shots[0].word == word }
}

spec fn is_due(ball: Ball, level: Level, played: [Rally]) -> Bool {
  ball.stars >= 1
    and not was_served(ball.word(), played)
    and level.knows(ball.word())
    and rulebook.is_serve(Shot { word: ball.word(), lane: 2, stroke: :serve })
}

pub spec fn has_none_due(balls: [Ball], level: Level, played: [Rally]) -> Bool {
  every ball in balls { not is_due(ball, level, played) }
}

pub spec fn is_first_due(word: Word, balls: [Ball], level: Level, played: [Rally]) -> Bool {
  any at in 0..balls.size {
    balls[at].word() == word
      and is_due(balls[at], level, played)
      and has_none_due(balls[..at], level, played)
  }
}

pub spec fn are_everyday_serves(serves: [Rally], server: Side) -> Bool {
  every later in 0..serves.size {
    is_everyday_serve(serves[later], server)
      and every earlier in 0..later { serves[earlier].shots[0].word != serves[later].shots[0].word }
  }
}

pub spec fn is_everyday_serve(serve: Rally, server: Side) -> Bool {
  serve.server == server
    and serve.shots.size == 1
    and Level.rookie.knows(serve.shots[0].word)
    and rulebook.legal_returns(serve.shots).count(reply => Level.rookie.knows(reply)) >= 3
}
