# Five Lane Word Tennis

Tennis with a five-letter word for a ball. Each letter stands over a lane of the court. Return the
ball by typing a word that's one letter different, and it flies down that letter's lane. The farther
your opponent has to run, the less time they have to answer.

Pick one of four opponents, and type. The fifth letter hits the ball, Backspace erases, Enter starts
the next point and Escape pauses. A touch screen gets keys of its own. After the match its best rally
is replayed, and you can copy a link that replays it for a friend.

    stet run --watch    # serves the page, and prints its address
    stet prove          # proves the claims
    stet test           # runs the tests, which need Chromium
    stet release        # writes the site to site/dist

It's written in Stet, whose pages are experimental. It has only been tried in Chromium.

## The rules

- An ordinary return is a built-in word that changes exactly one position.
- No word appears twice in a rally. A word that's refused costs only time.
- You wait in the lane that you last hit from. You get 20 seconds for a ball that comes to that lane,
  and 3 fewer for each lane that you must run. Relaxed doubles that, and Quick gives 60% of it. The
  computer always gets an eighth of the standard time.
- A stranded player may play an anagram, which is a shot between the legs, or tweener.
- A serve goes down the middle, and has at least three legal returns. You choose yours from three.
- The computer plays only its level's words. Each takes a random time to come to mind, and of those
  that come in time, it plays the one that leaves the fewest replies. If none does, it misses.
- A ball with no legal return wins the point without the wait.
- Games are scored as in tennis, and two win the match.

### Where the brief was open

- **Stranded** means having three or more lanes to run, or no ordinary return left.
- **A full anagram** uses all five letters, though some may stay in place, as in LEMON and MELON. It
  flies down the changed lane that's farthest from the opponent, or the left one in a tie.
- **The best rally** is the longest, whoever won it, with a tweener counted as three shots. A tie goes
  to the earlier one.

The browser keeps your settings, the opponents you've beaten and your best rally, but a reload ends
a match.

The 4,930 words were written for this game and sorted into levels by judgment. They haven't been
checked against a dictionary, and some real words are missing. They're in site/src/rules/words/.

## What's proved

- No rally holds a word twice, or a word that isn't built in. Each ordinary return changes just the
  letter of its lane, and each tweener is an anagram. That goes for a rally from a link too.
- A rally accepts a return exactly when the rules allow it, including the rule for who is stranded.
  A refused word changes neither the rally nor the clock.
- Every serve has at least three legal returns in the word list. The build fails if that list has a
  word twice. Finding words to serve is only tested.
- The computer's returns are legal, and are words that its level knows. The serves that are drawn are
  Rookie words. Looking up a word's level is only tested.
- Of the words that it's given to weigh, the computer picks one with the fewest replies. Counting the
  replies, and which words come to mind, are only tested.
- In the table of times, a longer run always leaves less, and a person never gets under four seconds.
  Starting the clock from that table is only tested.
- No rally of a match ranks above the one that's picked as best. The ranking itself is only tested.

## What's only tested

Scoring, the match's figures, the calls, the hints, the paths of the ball and players, and the page
itself. Its tests play whole matches, pause, share links, use a phone's keys, and read the lit lane
and the colored letters back from the canvas. The rest of the drawing was checked by eye. The code for
the sounds runs in the tests, but nobody has listened to them.

## The code

Everything is under site/src.

| Folder | What's in it |
|-|-|
| rules/ | Words, rallies, the clock, the computer and the score, with all of the claims |
| scene/ | Where the ball and the players are at an instant, live or in a replay |
| paint/ | Drawing a scene on the canvas |
| state/ | The match, the replay, the screen and what's saved |
| views/ | The markup and styles around the court, and the sounds |

The page uses Stet's look, icons, dialogs, toasts and tooltips, and its data table for the word book.
It leaves out widgets/shortcuts, since the keys spell words and aren't commands. The scoreboard and
the rally's words aren't data tables, since they have a fixed order and nothing to search.
