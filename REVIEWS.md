# Reviews

## 2027-01-08, after serves from the basket (5647149)

**No bug was found.**

### What was tried

Everything was played on the released site in Chromium, with real key presses, clicks and touches. Most
runs had a stepped clock. No real phone or other browser was tried, and nobody listened to the sounds.

- **84 random matches (1,183 points) and 771 practice balls,** with random opponents, paces and baskets,
  against a separate model of the rules. It checked the words, clocks, hints, scores, figures, trophies,
  best rally, lists of returns, 235 serves from the basket, and the saved basket after every point. It
  didn't check that the computer's word was its toughest.
- **Edges:** a return a millisecond either side of the hint and of the time limit, a basket serve that
  has only anagrams (ASSET), typing while paused, a held Enter, double clicks, and Back after leaving.
- **Saved data:** storage that's full, blocked, cut short or damaged, and a round in a second tab between
  two points. With 50 balls of nearly 600 shots each, a save took 0.8 seconds.
- **Links and screens:** 13 odd links, a link of 621 shots, and phones and tablets from 320 pixels wide.

### For the owner to decide

1. **Should every starred word be served?** The ticket says so, but two rules of SPEC.md were put first,
   as README.md says. With NEAPS and LEMON starred, Pip drew STATE. NEAPS is above its level, and LEMON
   has one return. No opponent can serve a word like LEMON, and 222 of the 1,216 Rookie words have just
   one or two returns as a serve. Nothing shows which balls are being passed over.
2. **Should a link name the opponent?** The ticket's case 5 has a link replay NEAPS "as Lexi's serve".
   `?rally=computer-neaps-nears` lists it as served by "Robot".
3. **Should missing words be added?** RISER is refused as a return of RISES, and DEARS as one of BEARS,
   while the clock runs. SISSY and SEMIS are missing too. README.md says that no word can be added until
   old rallies are provided for.
4. **Should a notice cover a phone's keys?** At 390 by 664 with storage full, "Your changes couldn't be
   saved on this device" appears at the first serve. It covers 17 of the 27 keys, with the clock running,
   until Dismiss is tapped. It came twice in one match. "Link copied" covers the bottom row too, for a
   few seconds.
5. **Should a double tap on "Play Pip" type a letter?** On that phone the second tap lands on G, so the
   serve that's then typed is refused: "GFOLD isn't one of your three serves." No clock is running.
6. **Should damaged saved data be announced?** A basket that's cut short opens as an empty one. A profile
   with an unknown level opens with no trophies or best rally. The page says nothing, and the next save
   starts afresh, though the old text stays in storage. Both were damaged by hand.

README.md's race between two tabs is real: two returns of LEAPS at the same instant earned one star. Five
milliseconds apart they earned both. It took a script that gave both tabs the focus, so a player shouldn't
meet it.

## 2027-01-08, a second look at the same code (f72eba1)

**One bug was found, in the drawing.** Nothing was found wrong with the rules, the score or what's saved.

### The bug

**The court disappears when the browser resets its graphics,** as it can after a driver reset or a wake
from sleep. The reset was forced here, so how often a player meets one wasn't measured.

- **Input:** start Chromium with its canvas on the GPU. Without one, these flags do it: `--enable-gpu
  --use-angle=swiftshader --enable-unsafe-swiftshader --ignore-gpu-blocklist --enable-gpu-rasterization`.
  Click "Play Pip", and then send the DevTools command `Browser.crashGpuProcess`. The page carries on, and
  the browser gives both canvases back, blank, within a few seconds.
- **Right answer:** the whole picture is drawn again. SPEC.md has each letter stand "over one lane of a
  tennis court", and the lanes are how a player aims.
- **What it did:** the players, net, letters and ball came back, but the court, its lane lines and the
  crowd didn't. Play went on against a dark background for all eight points of a lost match. It happens in
  practice too. Resizing the window brings the court back. So does winning a point, but not for someone
  whose device asks for reduced motion.

### What was tried

All of it was on the released site in headless Chromium. No real phone or other browser was tried.

- **The computer's choice,** on 14,858 balls across the four levels, against a separate model. It played a
  toughest word on all 2,855 where it had time to think of every one. Its misses, and how often it found
  the toughest overall, were within chance of what its recall times predict. The word on the canvas, the
  advice when stranded and the reason for each of its misses were right.
- **19,250 random steps** of Tab, Space, Enter, Escape, clicks, waits and resizes. Every legal word typed on
  the clock was played, the clock stood still in every pause, and there was no error.
- **Replays:** 25 links, with 205 shots and 10 tweeners, each read back from the canvas for a whole loop.
- **The word book:** all 4,930 rows and levels, its filter, and odd searches. README.md's 472 of 492 serves
  is right.
- **Real time:** a 10.2-second ball took 10.2 seconds, and 10.7 with the processor slowed 20 times.
- **Sound,** measured at the output: shots, a refusal and applause each give a signal, and Mute gives
  silence. Still nobody has listened.
- **Other setups:** windows the size of 150% and 200% zoom, large fonts, forced colors, a refused clipboard,
  and storage cleared in the middle of a ball.

### For the owner to decide

The six questions above are still open.

7. **Should Enter start the next point after a click on Mute?** While "Next point" is showing, click Mute
   to stop the applause, and press Enter. The sound is switched back on, and no point starts. After clicks
   on Pause and Resume there, Enter pauses again. That's how a browser treats a button that was just
   clicked, but README.md says "Enter starts the next point", as it does if the click came during the rally.
