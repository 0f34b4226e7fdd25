# Reviews

## 2027-01-08, at 7da70e9

Three bugs, all in the page. I found no breach of SPEC.md's three rules, or of the spare puff's.

### What I tried

- The built page in Chromium, with keys, a mouse and simulated touch: the ticket's cases 1, 4, 6 and 8, a trial of 351 points, the replay and the gate report. I called the spare puff twice, in the countdown, in a pause, after R and with Space held. I checked the trial's top bar from 300 to 1100 px wide.
- Saves: the same run twice, a second tab, storage that's full or blocked, and damaged text.
- 2,100 races and trials in all four tunnels, mixing the pilot, seesawing and random keys, with a call at a random tick. None panicked or ran past 82 s. Every trial's points matched a separate count. No ring jumped through another: the fastest crossing was 33 cm in a tick, and a jump takes 49.
- Not tried: other browsers, a real phone, listening to the sound, or two tabs saving within milliseconds.

### Bugs, worst first

**1. On a phone that's held sideways, Primrose Hill's tip hides the player's ring.**

- Input: at 667 by 375 or 568 by 320, choose Trial and Fly, and hold → and ↑, as in the ticket's case 3. Look at 1.50 s.
- Right: the ring can be seen wherever it can be steered. The game is played by watching its size and height.
- Seen: the whole ring is behind the nearly opaque tip that begins "You're the gold ring". The tip takes two lines, and covers the tunnel above about 5.7 m, or 5.2 m on the smaller screen. A tip of one line hides half of the ring, as in the race at 667 by 375 and the trial at 844 by 390.

**2. In a narrow window, the menu covers the pilot's figures.**

- Input: at 568 by 320, choose Trial in the menu, and look 1.5 s later.
- Right: "+15" and "+13" can be read. README.md says that they're "clear of the menu's shade", and the ticket's case 8 that each can be read at every moment.
- Seen: both are almost black under the shade, the menu's words run across "+15", and the ring can barely be seen. At 667 by 375 and 640 by 480 they're dim but legible. At 1000 by 610 they're clear.

**3. One damaged entry can lose all of an event's records, with no warning.** This comes last because the game never wrote such text itself. I put it there by hand.

- Input: save this under `bests` in local storage, and open the page: `{"scores":{"primrose":{"stars":1,"ticks":3000},"kilsby":{"stars":3,"ticks":2000},"severn":{"stars":2,"ticks":25x0}}}`. Text that's cut short inside the last entry does the same.
- Right: Primrose Hill keeps one star and Kilsby three. README.md says that "a damaged entry of either kind loses only itself".
- Seen: every tunnel has no stars, and nothing says why. After one race in Primrose Hill, `bests` holds that run alone. The old text is copied to `bests.unread`, which the game never shows. The same damage under `trials` hides every trial's stars.

### For the owner to decide

- While one finger steers, a tap on Pause or Mute with another does nothing. Spare puff does answer a second finger.
- Space calls no puff while Shift is down. R doesn't restart on a Russian layout, since it goes by its letter.
- A press on Spare puff that begins in the countdown, and is let go after it, uses the puff up.
- When storage is full or blocked, the result says "new best" beside the notice that nothing could be saved.
- A saved time isn't checked for sense. `{"stars":3,"ticks":-5}` shows as a best run of -0.08 s, which no run can beat.

## 2027-01-08, a second look, at a51e694

One more bug, in the replay on a small phone. I found no wrong score, verdict or record. The code hasn't changed, so the three bugs above stand.

### What I tried

- The built page in Chromium: the ticket's case 2 up to its saved record, case 5's keys, case 7's result, and a trial of 715 points, whose replay is no slower at its end than at its start.
- 400 races and trials with no call, in all four tunnels, mixing the pilot and random keys, here and at 601e542, before the spare puff. Each pair ended with the same tick, threadings, gates and points, and the same distance and steam to the last digit.
- The result, the replay and the gate report at sizes from 320 by 568 to 1000 by 610, the replay's speeds and slider, and the race's top bar from 300 to 1200 px wide.
- 1,600 random steps of keys, clicks, drags and waits across the screens, quick runs of Escape, and Caps Lock. No error was logged, and nothing was left steering. Twelve races in a row left no nodes or listeners behind.
- The browser's real audio, by measuring it. It plays, peaks at a third of full scale, and starts nothing while muted.
- Coming back with Back after another tab had saved better records. They were shown, and a worse run left them alone.
- Not tried: other browsers, a real phone, listening to the sound, or two tabs saving within milliseconds.

### Bug

**4. On a small upright phone, a gate's verdict hides the ring in the replay.**

- Input: on a touch screen of 320 by 568, fly Severn's trial holding → and ↓ until the ring fades. Press Gate report, then Watch for Signal 1, and look at 7.25 s.
- Right: the ring can be seen as it passes the signal. Watch is there to show how the gate was missed, and SPEC.md has the finish replay the whole procession.
- Seen: the ring shows on the approach, and is wholly hidden once the verdict is up. "Signal missed on size and position: too tight, too low" takes two lines, and covers the lower 56 px of a picture that's 96 px high, with the signal's lower beam. A verdict stays for three seconds of the run, which is six at ½×. The same keys in the race at 375 by 553 hide the ring too. At 375 by 667 and 390 by 664, verdicts of two lines left the rings that I tried in view.

### For the owner to decide

- The hint can point the wrong way. Seesaw in Woodhead's trial, and call so that the puff appears on tick 600. From about 39.6 to 41.3 s it says "Your turn: tighten to go through it" while the marked puff is behind the ring, by up to 6 m, so tightening only leaves it farther back. That's as README.md's rule has it.
- A ring can come out of a puff's hole with no threading, if the puff was still rising from the chimney as it went in. Hold only → in Severn's race. At 42.82 s the ring is in the middle of a new, upright puff, and by 43.15 s it has been slung out ahead. Threadings stays at 23, and no steam is added.
- On a touch screen of 667 by 375 or 568 by 320, a trial's result opens with its headline scrolled out of sight. Hold only → in Primrose Hill: nothing in view then says how far from daylight the ring faded. At 667 by 375 the braid's legend is also squeezed to a word or two on each line.
- M does nothing in the menu, which has no Mute either, so a first visit can't be muted before the countdown beeps. M and R do nothing in the gate report, though the replay plays on behind it. README.md gives both keys with no exception.
