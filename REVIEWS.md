# Reviews

## 2027-01-08, after serves from the basket (5647149)

**No bug was found.**

### What was tried

Everything was played on the released site in Chromium, with real key presses, clicks and touches. Most
runs had a stepped clock. No real phone or other browser was tried, and nobody listened to the sounds.

- **84 random matches (1,183 points) and 771 practice balls,** with random opponents, paces and baskets,
  against a separate model of the rules. It checked the words, clocks, hints, scores, figures, trophies,
  best rally, lists of returns, 235 serves from the basket, and the saved basket after every point. It
  didn't check that the computer's word was its toughest.
- **Edges:** a return a millisecond either side of the hint and of the time limit, a basket serve that
  has only anagrams (ASSET), typing while paused, a held Enter, double clicks, and Back after leaving.
- **Saved data:** storage that's full, blocked, cut short or damaged, and a round in a second tab between
  two points. With 50 balls of nearly 600 shots each, a save took 0.8 seconds.
- **Links and screens:** 13 odd links, a link of 621 shots, and phones and tablets from 320 pixels wide.

### For the owner to decide

1. **Should every starred word be served?** The ticket says so, but two rules of SPEC.md were put first,
   as README.md says. With NEAPS and LEMON starred, Pip drew STATE. NEAPS is above its level, and LEMON
   has one return. No opponent can serve a word like LEMON, and 222 of the 1,216 Rookie words have just
   one or two returns as a serve. Nothing shows which balls are being passed over.
2. **Should a link name the opponent?** The ticket's case 5 has a link replay NEAPS "as Lexi's serve".
   `?rally=computer-neaps-nears` lists it as served by "Robot".
3. **Should missing words be added?** RISER is refused as a return of RISES, and DEARS as one of BEARS,
   while the clock runs. SISSY and SEMIS are missing too. README.md says that no word can be added until
   old rallies are provided for.
4. **Should a notice cover a phone's keys?** At 390 by 664 with storage full, "Your changes couldn't be
   saved on this device" appears at the first serve. It covers 17 of the 27 keys, with the clock running,
   until Dismiss is tapped. It came twice in one match. "Link copied" covers the bottom row too, for a
   few seconds.
5. **Should a double tap on "Play Pip" type a letter?** On that phone the second tap lands on G, so the
   serve that's then typed is refused: "GFOLD isn't one of your three serves." No clock is running.
6. **Should damaged saved data be announced?** A basket that's cut short opens as an empty one. A profile
   with an unknown level opens with no trophies or best rally. The page says nothing, and the next save
   starts afresh, though the old text stays in storage. Both were damaged by hand.

README.md's race between two tabs is real: two returns of LEAPS at the same instant earned one star. Five
milliseconds apart they earned both. It took a script that gave both tabs the focus, so a player shouldn't
meet it.
