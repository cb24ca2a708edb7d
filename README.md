# Five Lane Word Tennis

This is tennis against the computer, in a web page, with a five-letter word for a ball. Each letter
stands over one lane of the court. You return the ball by typing a word that's one letter different,
and it flies down that letter's lane. The farther your opponent has to run, the less time they have
to answer.

## Start it and play a point

The game is written in Stet. Run this in the project's folder, and open the address that it prints.

    stet run --watch

To watch a rally first, open <http://127.0.0.1:8080/?rally=human-stare-share-shark>. You'll see "A
friend's rally", in which Friend serves STARE down the middle. Robot answers SHARE down the second
lane, where the H is new. Friend hits SHARK down the fifth, which is a two-lane run, and Robot
misses. The replay repeats until you click "Try to beat it", which takes you to the lobby.

1. In the lobby, click "Play Pip". Pip is the easiest of the four opponents.
2. Type one of the three serves below the court, or click it.
3. When Pip hits a word back, type one that's a letter different before your seconds run out. The
   fifth letter hits the ball, and Backspace erases. A touch screen gets keys of its own.
4. Go on until one of you misses, and then press Enter for the next point. Escape pauses.

After the match, its best rally is replayed, and you can copy a link to it for a friend. The balls
that you missed are kept in a basket, for you to practice in a round.

## Rules that must always hold

The first five come from SPEC.md.

1. An ordinary return is a built-in word that changes exactly one position, and it flies down that
   letter's lane. Only a stranded player may play an anagram instead.
2. No word appears twice in a rally.
3. The farther a player must run, the less time they have to answer.
4. The computer plays only the words of the level that it shows, and prefers shots with few replies.
5. A serve has at least three legal returns.
6. A rally that was once saved or shared always opens.
7. Every ball in the basket can be returned, and practice accepts exactly the words that its match
   would have.
8. A ball leaves the basket only by being learned, replaced or pushed out, and no word is in it twice.
9. Practice never changes a score, the opponents you've beaten or your best rally.
10. In a match, only a miss changes your basket.
11. The computer never takes a word from your basket that has already been served in that match.
12. With no starred ball in your basket, the basket has no effect on a match.
13. Whenever the browser can draw, you can see the court and its five lanes. That includes the first
    frame after it resets its graphics.
14. While your clock runs, nothing covers what you need in order to return the ball.
15. One double click or double tap never also serves a word or types a letter.

## The other rules

### Returns and the clock

You wait in the lane that you last hit from. You get 20 seconds for a ball that comes to that lane,
and 3 fewer for each lane that you must run. The Relaxed pace doubles that, and Quick gives 60% of it.
The computer always gets an eighth of the standard time. A refused word costs only time. A ball with
no legal return flies past in 0.9 seconds, and wins the point.

You're *stranded* if you have three or more lanes to run, or no ordinary return left. Your anagram is
then a shot between the legs, or *tweener*. It uses all five letters, though some may stay in place,
as in LEMON and MELON. It flies down the changed lane that's farthest from the opponent, or the left
one in a tie.

If hints are on, one shows for the second half of your time. It's the first legal return in the word
list, with its new letter hidden, or an anagram's last three.

Each word that the computer knows takes a random time to come to mind. Of those that come before the
ball does, it plays the one that leaves the fewest replies. If none comes, it misses.

### Serves and the score

Games are scored as in tennis, the serve changes with each game, and two games win the match.

A serve goes down the middle. An *everyday serve* is a word of the lowest level, Rookie, that has at
least three Rookie returns. You choose from three, and are offered only those where every legal
return, of any level, leaves you a legal reply, which may be a tweener. That's 472 of the 492. The
computer can draw all 492, so you can beat its MOUTH with MONTH.

As each of its service points begins, the computer goes through your basket from the front, as it's
saved at that moment. It serves the word of the first starred ball that rules 4, 5 and 11 allow, and
the balls that it skips stay for practice. So Lexi serves NEAPS, but Pip doesn't know it, and nobody
serves LEMON, which has too few returns. It doesn't matter who the ball was missed against. If no
ball will do, the computer draws an everyday serve, which may repeat an earlier one.

A word from the basket starts a new rally, and the point is like any other. Returning it earns no
star and leaves its ball where it is, and missing it replaces the ball. While your clock runs on that
serve, and at no other time, the line below the umpire's call begins "From your basket." That stays
beside a hint or a refusal.

### The best rally

The best rally is the longest, whoever won it, with a tweener counted as three shots. A tie goes to
the earlier one. A rally that's cut short by quitting, reloading or closing the tab scores no point
and beats no opponent, but its words so far count for your own best rally. Your word counts once it's
accepted, and the computer's once it's hit.

A rally is listed newest first, with its shots numbered from the serve. Where a row gives a run, a
tweener's does too.

### The basket and practice

You *miss* a ball in a match when your time runs out and it had a legal return. It joins the back of
the basket at once, with its rally, its opponent and no stars, and replaces any older ball with that
word. The basket holds 50, and a 51st pushes out the front one.

A round feeds the front ten balls, once each and in order, with the pace and hints that were set when
it began. For 0.8 seconds the court shows your last shot reach the ball's own opponent, or the toss if
it was a serve. The ball is then hit as it came in the match, and your clock starts. The computer
doesn't reply, and each result is saved at once.

- A return with no hint showing earns a star. At two stars the ball is learned, and leaves the basket.
- A return with the hint showing leaves its stars as they were.
- Running out of time takes its stars away.
- A ball that isn't learned goes to the back. One that has no result yet stays as it was.

When the ball has gone past its receiver, its legal returns are listed by fewest replies, then longest
run, then the alphabet.

A ball that another tab has removed, or replaced with a different rally, is still fed. It counts as
returned or missed but never as learned, and its result leaves the basket alone. If that tab only
changed its stars, or missed the very same rally again, the result goes by the stars that it has now.

### The controls and notices

Enter goes on from 0.7 seconds after a point or a practice ball has ended, so one that follows a word
out of habit skips nothing. After a click or tap on Mute, Pause, Resume or an on-screen key, Enter
does what it would have done before. A button that you reach with Tab takes Enter.

A rally is paused if the window loses the focus. A stall in the browser costs a quarter of a second at
most.

For 0.4 seconds after a click or tap starts a match, a rematch or a point, a click or tap on a serve
or an on-screen key does nothing. One outside the pause dialog starts the same 0.4 seconds, since it
resumes play and may be over a key, but "Resume" doesn't. A press counts from when it goes down. A
real keyboard is never held up, and nor are quick taps on the keys afterward. As on any Stet page, a
slower double click, of up to half a second, can't press a serve either.

No notice shows in a match or a round, even while it's paused. One that says your changes couldn't be
saved waits for the results or the lobby, unless a later save has kept them. A passing one, such as
"Link copied", runs out unseen.

### What the browser keeps

The browser has two saves. One holds your settings, the opponents you've beaten and your best rally,
and the other holds your basket. If one can't be read, the other is untouched, and the page says which
below the court until a new save has replaced it. That's on every screen but a match or a round.

In a save that can still be read, a best rally or a ball that breaks a rule is dropped quietly. A ball
is dropped if it can't be read, if its rally is illegal, isn't yours to return or has no return, or if
it has other than no stars or one. Its opponent needn't know its words, since those can change level.
Saved balls join in order, so of two with one word the later stays.

A match doesn't outlast a reload. So from its first serve until it's won, the browser asks before the
page is reloaded, closed or left. Staying keeps the match, and the time spent on the question counts
as a stall. Chromium's question also takes the focus, which pauses a rally. "Quit the match" doesn't
ask, and nothing is asked in practice.

### The words

The 4,930 built-in words are in site/src/rules/words/. A saved or shared rally is judged strictly by
them, so no word can be added, removed or replaced until old rallies have been provided for. A test
fails if one is. A word can still move to another level, which that test doesn't catch.

## Known limits

- Stet's pages are experimental. The game has only been tried in Chromium, and on no real phone.
- The site, as released by default, is blank if it's served from a subfolder.
- On a phone, a failed save's notice can cover "Play Pip" until it's dismissed.
- The lobby is cut off at 568 by 320.
- A phone may not ask before a match is left.
- The words were written for this game and sorted into levels by judgment, with no dictionary to check
  them against. Some real words are missing.
- A browser has no lock on its storage, so a save could be lost to another tab's in the same few
  milliseconds. One person can't have two balls in play, though, since losing the focus pauses a rally.
- Each save of the basket judges all of its rallies again, after your clock has stopped. With 50 balls
  that took about 50 ms for rallies of 10 shots, and a second for rallies of 900. If the basket has
  changed, the computer's next serve takes about as long to read it, before the toss.

## What's proved

These proofs are about site/src/rules/, and not about the page that uses it. They rely on two things
that are only tested: each word's level, and that a basket ball's word is the last of its rally.

- **Rallies,** even from a link or a save, keep rules 1, 2 and 5, and every shot flies down the right
  lane. A serve or a return is accepted exactly when it's legal, and the reason for a refusal is true.
  Every rally reads back from its link. The build fails if the word list has a word twice.
- **The clock** gives every ball just the time stated above, so you get at least four seconds for one
  that has a return. It starts at the computer's return, moves by just the time that the page says has
  passed, and shows its seconds rounded up. A legal word in time is played, and no other word changes
  the rally or the clock. The point ends when a ball arrives unanswered.
- **The hint** is the one described above, and is ready exactly in the second half of your time.
- **The computer** plays only legal words of its level in a match. Each of those gets a time to come
  to mind, and it chooses or misses as described above. It takes just the right serve from the basket,
  and marks it so exactly while your clock runs on it. A basket with no stars doesn't even change which
  serve is drawn.
- **A match** plays each point at its level and pace, from one serve by the right side. You can serve
  any of three different offers and nothing else, and the computer's reply always has a return. A serve
  that isn't from the basket is an everyday one.
- **The score** gives each point once to its last hitter, follows tennis, and stands once two games are
  won. 15, 30, 40, AD, deuce, and game, break and match point are each named just when they apply. A
  match's points, lanes run and tweeners are true totals.
- **The best rally** of a finished match exists, and is the one described above. Your own record is
  judged the same way, unfinished rallies included.
- **The basket** holds at most 50 balls, each with a legal return, and no word twice. A ball counts as
  missed exactly as described above. A new ball or a result makes just the change described, and no
  other. A single ball reads back as it was saved.
- **A round** feeds the front ten balls in turn, with their own rallies and opponents and at its own
  pace. Each gets one result, and no reply. A word in time is accepted exactly when it's legal in the
  ball's rally, and is hinted just when the round has hints and half of the time has gone. The list
  afterward has every legal return once, in order, with its true lane, stroke, run and replies.
- **Nothing crashes** in reading a link, or in a point's words, hint or clock, short of a wait of
  millions of years. The other proofs only say that an answer is right whenever there is one.

Of the page, it's proved only that a round records as many results as it has. The compiler also checks
that starting a point saves nothing, and that a round's clock and words save only those results.

## What's only tested

- In the rules, tests alone cover how long words take to come to mind, and so how often the computer
  misses. They also cover that there are enough serves and just 20 are left out, that a match ends
  without a crash, and the umpire's wording.
- The ball and players glide into each return, live or in a replay, whenever its word is typed.
- The page gives the rules the right keys, time, level and pace, and shows what they answer. That
  includes keeping up with real time, pausing, "From your basket." and showing a hint only if hints are
  on. Its tests play whole matches and rounds, also on a phone's keys and beside a second tab, and read
  back the screen and the canvas.
- A record, a missed ball or a result is saved at once, onto what another tab has saved. A basket comes
  back whole and in order, less any broken ball, and the computer serves from the latest one. Rules 9
  and 10 are tested too, and so is telling of a save that failed or can't be read.
- Rules 13 to 15 are tested, as are Enter after a click or tap, the low clock's color and a refused
  clipboard. So is when the browser asks before the page is left, though staying, and closing the tab,
  were checked by hand.
- The tests check when a sound starts, and that Mute asks for them all to stop. Nobody has listened to
  them, and the rest of the drawing was checked by eye.

## Working on the code

    stet prove          # proves the claims
    stet test --scripts # runs the tests, which need Chromium
    stet release        # writes the site to site/dist

Everything but the scripts in test/ is under site/src, where the page's own tests sit beside app.stet.

| Folder | What's in it |
|-|-|
| rules/ | Words, rallies, the clock, the computer, the score and practice |
| scene/ | Where the ball and the players are at an instant, live or in a replay |
| paint/ | Drawing a scene on the canvas |
| state/ | What's being played, the typing, the pause, the replay, the screen and what's saved |
| views/ | The markup and styles around the court, and the sounds |
| testing/ | The helpers that drive the page in its tests, and read it back |

state/session.stet holds what's being played, and answers for a match or a round alike. Before you add
a button, read views/pointer.stet, which has the rules for a mouse or a finger.

rules/rulebook.stet states a rally's rules a second time, for the claims to judge the code by. Keep it,
the other spec functions and the tests' rules/working_out.tests apart from the code that they check, or
one slip could change both.

The page uses Stet's look, icons, dialogs and toasts, and its data table for the word book and a ball's
returns. It leaves out widgets/shortcuts, since the keys spell words and aren't commands, and
widgets/tooltips, since a tooltip takes the Escape that should stop the clock. The scoreboard and the
rally's words aren't data tables, since they have a fixed order and nothing to search. The words about a
damaged save aren't a toast, since they have to go when it's replaced.
