import ./helpers { rally_of }

fn choices(text: Str, level: Level) -> List<Word?> {
  played = rally_of(text)
  var rng = random.new(1), chosen = List<Word?>()
  for _ in 0..100 { chosen.push(choose_return(played, level, edit rng)) }
  chosen
}

test "the computer can't return a ball if it knows none of the replies" {
  // BASIL, BASIN and BASIS are all club words.
  expect choices("basic", :rookie).all(choice => choice is none)
  expect choices("basic", :club).count(choice => choice is not none) > 90
}

test "a word that has been played doesn't count as a reply" {
  // Apart from APPLY, APPLE leaves AMPLE, and AMPLY leaves AMPLE and IMPLY.
  played = rally_of("apply")
  expect count_replies(played, "apple") == 1
  expect count_replies(played, "amply") == 2
}

test "with time to think of everything, the computer plays the word with the fewest replies" {
  // BUILD leaves only GUILD, while GUILT and QUILT leave several.
  expect choices("built", :legend).all(choice => choice == "build")
}

test "the computer misses more after a longer run" {
  // A rookie knows one return of each. It has 2.5 s for APPLE and 1.75 s for MELON, and a word can
  // take 3.2 s, so it should find about 78 and 55 in a hundred.
  expect 70 <= choices("apply", :rookie).count(choice => choice == "apple") <= 88
  expect 45 <= choices("demon lemon", :rookie).count(choice => choice == "melon") <= 65
}
