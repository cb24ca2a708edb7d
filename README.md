# Five Lane Word Tennis

Tennis with a five-letter word for a ball. Each letter stands over a lane of the court. Return the
ball by typing a word that's one letter different, and it flies down that letter's lane. The farther
your opponent has to run, the less time they have to answer.

Pick one of four opponents, and type. The fifth letter hits the ball, Backspace erases, Enter starts
the next point and Escape pauses. A touch screen gets keys of its own. After the match its best rally
is replayed, and you can copy a link that replays it for a friend. The balls that you miss are kept,
for you to practice, and the computer serves you those that have earned a star.

    stet run --watch    # serves the page, and prints its address
    stet prove          # proves the claims
    stet test --scripts # runs the tests, which need Chromium
    stet release        # writes the site to site/dist

It's written in Stet, whose pages are experimental. It has only been tried in Chromium.

## The rules

- An ordinary return is a built-in word that changes exactly one position.
- No word appears twice in a rally. A word that's refused costs only time.
- You wait in the lane that you last hit from. You get 20 seconds for a ball that comes to that lane,
  and 3 fewer for each lane that you must run. Relaxed doubles that, and Quick gives 60% of it. The
  computer always gets an eighth of the standard time.
- A stranded player may play an anagram, which is a shot between the legs, or tweener.
- A serve goes down the middle, and has at least three legal returns. You choose yours from three.
- You're offered only serves where every legal return, of any level, leaves you a legal reply, which
  may be a tweener. That's 472 of the 492 everyday serves. The computer can draw all 492, so you can
  beat its MOUTH with MONTH.
- The computer plays only its level's words. Each takes a random time to come to mind, and of those
  that come in time, it plays the one that leaves the fewest replies. If none does, it misses.
- A ball with no legal return wins the point without the wait.
- Games are scored as in tennis, and two win the match.
- A rally that's cut short by quitting, reloading or closing the tab still counts for your best rally,
  with its words so far. Your word counts once it's accepted, and the computer's once it's hit. Such a
  rally scores no point and beats no opponent.
- A rally is listed newest first, with its shots numbered from the serve. Where a row gives a run, a
  tweener's does too.

### Where the brief was open

- **Stranded** means having three or more lanes to run, or no ordinary return left.
- **A full anagram** uses all five letters, though some may stay in place, as in LEMON and MELON. It
  flies down the changed lane that's farthest from the opponent, or the left one in a tie.
- **The best rally** is the longest, whoever won it, with a tweener counted as three shots. A tie goes
  to the earlier one.

### Practice

These always hold:

- Every ball in the basket can be returned, and practice accepts exactly the words that its match would
  have.
- A ball leaves the basket only by being learned, replaced or pushed out, and no word is in it twice.
- Practice never changes a score, the opponents you've beaten or your best rally.

**The basket.** When your time runs out in a match on a ball that had a legal return, it joins the back
of the basket at once, with its rally, its opponent and no stars. It replaces any older ball with that
word. The basket holds 50, and a 51st pushes out the front one.

**A round** feeds the front ten balls, once each and in order, with the pace and hints that were set when
it began. Each is hit by its own opponent, as it came in the match, and the computer doesn't reply. Each
result is saved at once.

- A return with no hint showing earns a star. At two the ball is learned, and leaves the basket.
- A return with the hint showing leaves its stars as they were.
- Running out of time takes its stars away.
- A ball that isn't learned goes to the back. One that has no result yet stays as it was.
- If another tab has removed the ball, or replaced it with a different rally, its result leaves the
  basket alone.

After each ball its legal returns are listed, by fewest replies, then longest run, then the alphabet.

Where the ticket was open:

- A ball is fed by showing your last shot reach the opponent, or the toss if it was a serve. That takes
  0.8 seconds, and the clock starts at the hit.
- The list comes when the ball has gone past its receiver, and Enter works 0.7 seconds later, as after a
  point. So an Enter that follows a word out of habit doesn't skip it.
- A ball that another tab has removed or replaced is still fed. It counts as returned or missed, but
  never as learned. If that tab only changed its stars, or missed the very same rally again, the result
  goes by the stars that it has now.
- A saved ball is dropped if it can't be read, if its rally is illegal, isn't yours to return or has no
  return, or if it has other than no stars or one. Its opponent needn't know its words, since those can
  change level. Saved balls join in order, so of two with one word the later stays.

### Serves from your basket

These always hold:

- The computer never takes a word from your basket that has already been served in that match.
- In a match, only a miss changes your basket.
- With no starred ball in your basket, every serve of the computer's is drawn, and the basket has no
  effect on the match.

As each of its service points begins, the computer goes through the basket from the front, as it's saved
at that moment. It serves the word of the first ball that has a star, skipping any word that either side
has served in this match. If there's none, it draws an everyday serve, which may repeat an earlier one.

The word starts a new rally, and the point is like any other. Returning it earns no star and leaves the
ball where it is. Running out of time on it is a miss, which replaces the ball.

**Two rules of SPEC.md outrank the ticket,** which doesn't mention them. So the computer also skips these
balls, which stay in the basket for practice:

- One whose word is above its level. Lexi serves NEAPS, but Pip doesn't. It doesn't matter who the ball
  was missed against, so Pip serves a LEAPS that Lexi hit.
- One whose word would have fewer than three legal returns as a serve, such as LEMON.

While your clock runs on a serve from the basket, the line below the call begins "From your basket." That
stays beside a hint or a refusal. It isn't said during the toss, of a later shot, of a drawn serve or in
practice.

### The screen and its controls

These always hold:

- Whenever the browser can draw, you can see the court and its five lanes.
- While your clock runs, nothing covers what you need in order to return the ball.
- One double click or double tap never also serves a word or types a letter.

If the browser resets its graphics, the whole picture is back in the next frame that it can draw.

No notice shows in a match or a round, even while it's paused. One that says your changes couldn't be
saved waits for the results or the lobby, unless a later save has kept them. A passing one, such as "Link
copied", runs out unseen.

**For 0.4 seconds after a click or tap starts a match, a rematch or a point, a click or tap on a serve or
an on-screen key does nothing.** A press counts from when it goes down. A real keyboard is never held up,
and nor are quick taps on the keys after that. The ticket doesn't name it, but a click or tap outside the
pause dialog starts the same 0.4 seconds, since it resumes play and may be over a key. "Resume" doesn't.
As on any Stet page, a slower double click, of up to half a second, can't press a serve either.

After a click or tap on Mute, Pause, Resume or an on-screen key, Enter does what it would have done
before, in practice too. A button that you reach with Tab takes Enter.

### What's kept

The browser keeps your settings, the opponents you've beaten, your best rally and your basket, but a
match doesn't outlast a reload. So from its first serve until it's won, the browser asks before the page
is reloaded, closed or left. A phone may not ask. Staying keeps the match, and the time spent on the
question counts as any other stall does, for a quarter of a second at most. If the question takes the
window's focus, as Chromium's does, a rally is paused too. "Quit the match" doesn't ask, and nothing is
asked in practice.

If the saved basket can't be read, or the saved settings, trophies and best rally can't, the page says
which, below the court, until a new save has replaced it. That's on every screen but a match or a round.
The other save is untouched. A ball or a best rally that breaks a rule, in a save that can still be read,
is dropped quietly.

### The words

The 4,930 words were written for this game and sorted into levels by judgment. They haven't been
checked against a dictionary, and some real words are missing. They're in site/src/rules/words/.

A rally that was once saved or shared always opens. It's judged strictly by the built-in words, so that
set is part of the rules: no word can be added, removed or replaced until old rallies have been provided
for. A test fails if one is. A word can still move to another level, which that test doesn't catch.

## What's proved

The proofs are about the rules, in site/src/rules/, and not about the page that uses them. They also rely
on two things that are only tested: which level each word belongs to, and that a basket ball's word is
the last word of its rally.

**Rallies,** including one from a link or from the browser's storage

- No rally holds a word twice, or a word that isn't built in. Each ordinary return changes just the
  letter of its lane. Each tweener is an anagram by a stranded player, and flies down the changed lane
  that's farthest from the opponent, or the left one in a tie.
- A rally accepts a return exactly when the rules allow it. The reason given for a refusal is true,
  though its wording is only tested.
- A word is a legal serve exactly when it's built in and has three or more legal returns. It goes down
  the middle. The build fails if the word list has a word twice.
- Every rally reads back from its link's text as it was written, and no link's text can crash the
  code that reads it.

**The clock**

- Every ball gets just the time that's given above for its receiver's run and the match's pace. So a
  longer run always leaves less, and a person never gets under four seconds. The exception is a ball
  with no legal return, which flies past in 0.9 seconds.
- A legal word that's entered while the person's clock runs is played. A word that's refused, late or
  out of turn changes neither the rally nor the clock.
- The person's clock starts as the computer returns the ball, and the point ends when a ball arrives
  unanswered. The count of seconds is the time left, rounded up.
- The clock moves by just the time that the page says has passed. Keeping up with real time, and stopping
  for a pause, are only tested.

**The computer,** in a match

- Every word that it plays is legal, and is one that the match's level knows.
- Each legal word that it knows gets a time to come to mind. It misses only if none comes before the
  ball does. Of those that do, it plays one that leaves the fewest legal replies. How long words take
  to come to mind, and so how often it misses, is only tested.

**A match**

- Each point is played at the match's level and pace, and begins with one serve by the side whose turn
  it is. The person is offered three different serves, and can play any of those and no other.
- A serve that isn't from the basket is a Rookie word with at least three Rookie returns. That the word
  list has enough of them is only tested.
- The computer serves the first starred word in the basket that it knows, that has at least three legal
  returns as a serve and that neither side has served in the match. That starts a new rally. It draws a
  random serve only if there's no such word. Reading the latest saved basket is only tested.
- A basket with no stars has no effect on how a point starts, even on which serve is drawn.
- A serve is marked as from the basket exactly when it was taken from there and the person's clock is
  running on it. Showing "From your basket." is only tested.
- After the person serves, the computer's first shot always has a legal return. That just 20 serves are
  left out for this is only tested.
- Each point goes once to its last hitter. A game takes four points and a lead of two, the serve
  changes with each game, and two games win. After that no point starts, and the score stands.
- 15, 30, 40, AD, deuce, and game, break and match point are each named just when they apply.
- A finished match has a best rally, which is the longest, with a tweener counted as three shots and a
  tie going to the earlier one.
- Your own record is judged the same way, and an unfinished rally counts with its words so far. Saving
  the record is only tested.
- A match's points, lanes run and tweeners are the true totals of its rallies.

**Practice**

- A ball in a match counts as missed exactly when the person's time runs out on it and it had a legal
  return. It keeps its rally and opponent, and has no stars. Putting it in the basket is only tested.
- Every ball in the basket has a legal return, including one from the browser's storage. A basket holds
  at most 50, and no word twice.
- A new ball goes to the back. It removes the older ball with its word, or else the front ball of a full
  basket, and nothing else.
- A result changes only the ball that was practiced. It gives the stars that the rules above say, and
  sends the ball to the back, or out at two stars. If the basket no longer has a ball with that rally,
  nothing changes.
- A round has the front ten balls, or all if there are fewer. Each is fed in turn with its own rally and
  opponent, at the round's pace, and gets one result. The computer doesn't reply.
- While the clock runs, a word is accepted exactly when it's legal in the ball's rally. It counts as
  hinted just when the round has hints and half of the time has gone.
- The list after a ball has every legal return once, with its true lane, stroke, run and replies, in the
  order above.
- A single ball's rally, opponent and stars read back as they were written. That a saved basket comes
  back with all of its balls, and in order, is only tested.

**The hint** is ready exactly in the second half of the person's time. It's the first legal return in
the word list, with its new letter hidden, or an anagram's last three. Showing it only when hints are
switched on is only tested.

**Crashes.** Playing a word, finding a hint or running the clock can't crash a point, short of a wait of
millions of years. Apart from that and reading a link, the proofs don't rule out a crash. They say that
an answer is right whenever there is one.

## What's only tested

- **That a match comes to an end without a crash,** on generated matches whose calls come in any order.
- **The umpire's words, and the paths of the ball and players,** live and in a replay. The ball and
  players glide into each return, even a tweener, however early or late its word is typed.
- **The page,** which has to pass the rules the right keys, time, level and pace, and show what they
  answer. Its tests play whole matches, pause, stall, share links, keep a best rally, change the
  settings from a second tab and use a phone's keys with two thumbs. They read back the scoreboard, the
  clock and the hint, and from the canvas the lit lane and the colored letters.
- **That a record is saved as soon as it's set,** which is checked after each event of each page test,
  and that it gives way only to a better one, after a quit, a reload or a closed tab.
- **That each missed ball and each result is saved at once,** onto what another tab has saved, and that a
  broken saved ball is dropped while the rest stay. A browser has no lock on its storage, so a save could
  be lost to another tab's in the same few milliseconds. But a ball is paused in a tab that loses the
  focus, so one person can't have two in play.
- **That a save that can't be read is told of,** until it's replaced.
- **That only a miss changes the basket in a match.** The compiler does check that starting a point saves
  nothing.
- **That practice changes no score, trophy or best rally.** Those come only from a match, and each page
  test checks after each event that a match and a round are never open together.
- **Practice's screens:** the count, the stars, the list of returns and the round's figures, on phones too.
- **When the browser asks before the page is left,** on every screen. A test's tab always agrees to go,
  so staying, and closing the tab, were checked by hand.
- **That the picture comes back after a graphics reset.** test/graphics_reset.mjs crashes Chromium's GPU
  process under the lobby, a match, a pause, practice and a replay.
- **That no notice covers a match or a round,** and that a failed save is told of afterward.
- **The 0.4 seconds after a click or tap,** for each way of starting them, with a mouse and a finger.
- **What Enter does after a click or tap** on each part of a match's or a round's screen.
- **When a sound starts,** and that Mute asks for them all to stop.

The rest of the drawing was checked by eye. The code for the sounds runs in the tests, but nobody has
listened to them.

## The code

Everything but the one script in test/ is under site/src.

| Folder | What's in it |
|-|-|
| rules/ | Words, rallies, the clock, the computer, the score and practice, with all of the proofs |
| scene/ | Where the ball and the players are at an instant, live or in a replay |
| paint/ | Drawing a scene on the canvas |
| state/ | The match, the round, the replay, the screen, double clicks and what's saved |
| views/ | The markup and styles around the court, and the sounds |

rules/rulebook.stet states a rally's rules a second time, for the claims to judge the code by. Keep the
two apart, or one slip could change both.

Each save of the basket judges all of its rallies again. With 50 balls that took about 50 ms for rallies
of 10 shots, and a second for rallies of 900. The person's clock has stopped by then. If the basket has
changed, the computer's next serve reads it again, which takes about as long and comes before the toss.

The page uses Stet's look, icons, dialogs and toasts, and its data table for the word book and a ball's
returns. It leaves out widgets/shortcuts, since the keys spell words and aren't commands, and
widgets/tooltips, since a tooltip takes the Escape that should stop the clock. The scoreboard and the
rally's words aren't data tables, since they have a fixed order and nothing to search. The words about a
damaged save aren't a toast, since they have to go when it's replaced.
