import ./point { Point }
import ./rally { Side }
import ./samples { rally_of }

fn choices(text: Str, level: Level, server: Side = :human) -> List<Word?> {
  played = rally_of(text, server: server)
  var rng = random.new(1), chosen = List<Word?>()
  for _ in 0..100 {
    chosen.push(Point(played, level, :standard, edit rng).flight.computer_reply)
  }

  chosen
}

test "the computer can't return a ball if it knows none of the replies" {
  // BASIL, BASIN and BASIS are all club words.
  expect choices("basic", :rookie).all(choice => choice is none)
  expect choices("basic", :club).count(choice => choice is not none) > 90
}

test "a word that has been played doesn't count as a reply" {
  // Apart from APPLY, APPLE leaves AMPLE, and AMPLY leaves AMPLE and IMPLY.
  played = rally_of("apply")
  expect played.count_replies("apple") == 1
  expect played.count_replies("amply") == 2
}

test "with time to think of everything, the computer plays the word with the fewest replies" {
  // BUILD leaves only GUILD, while GUILT and QUILT leave several.
  expect choices("built", :legend).all(choice => choice == "build")
}

test "the computer misses more after a longer run" {
  // A rookie knows one return of each. It has 2.5 s for APPLE and 1.75 s for MELON, and a word can
  // take 3.2 s, so it should find about 78 and 55 in a hundred.
  expect 70 <= choices("apply", :rookie).count(choice => choice == "apple") <= 88
  expect 45
    <= choices("demon lemon", :rookie, server: :computer).count(choice => choice == "melon")
    <= 65
}

test "a word that comes to mind as the ball arrives is too late" {
  played = rally_of("apply")
  thoughts = [Thought { word: "amply", time: 500 }, Thought { word: "apple", time: 1_000 }]
  expect choose_return(played, thoughts, 500) is none
  expect choose_return(played, thoughts, 1_000) == "amply"
  expect choose_return(played, thoughts, 1_001) == "apple"
}

test "each level's words come to mind evenly over its own span of time" {
  (level, span) =
    each((Level.rookie, 3_200), (Level.club, 2_700), (Level.pro, 2_300), (Level.legend, 2_000))
  played = rally_of("share")
  var rng = random.new(1), times = List<Int>()
  while times.size < 2_000 {
    times.append(think(played, level, edit rng).map(thought => thought.time))
  }

  expect span - 20 <= (times.max() else 0) < span
  for quarter in 0..4 {
    expect 440 <= times[..2_000].count(time => time * 4 / span == quarter) <= 560
  }
}
