# Leapfrogging Steam Rings

A race in a web page. You're a ring of steam in a railway tunnel, and the engine ahead leaves a line of puffs. Thread them to slingshot forward and top up your steam, fit each hoop and signal, and reach daylight before you fade. The finish replays the race in slow motion, above a chart that shows every ring as a strand of a braid.

It's written in Stet, whose pages are experimental. It has been tried only in Chromium.

    stet run --watch    # serves the page, and prints its address
    stet test           # the page's tests need Chromium
    stet prove

## How to play

| Key | Drag | |
|-|-|-|
| → or D | right | Tighten. A tight ring is fast, and fades sooner. |
| ← or A | left | Widen. A wide ring is slow, and lets puffs through. |
| ↑ ↓ or W S | up, down | Climb and dive. |

Escape pauses a run. In a run, its pause and its replay, R starts again, and M turns the sound on or off. In a trial, Space or the Spare puff button calls your one spare puff. The steering keys go by their places on a QWERTY keyboard, and only steer. So on Colemak, where one of them types R, start again from the pause.

A hoop throws one beam, and wants your whole ring inside it. A signal throws two, and wants your top in one and your bottom in the other. The beams turn green when you're lined up. A miss spills some of your steam.

There are four tunnels. Getting out of one earns a star, with another if you cleared every gate, and another if you got out before the engine's chimney. The browser keeps your best run in each, going by stars first and then by time.

Each tunnel has two events, the race and a trial, and the menu opens on Race. A trial is won by leapfrogging: go through a puff, widen to let it through you, tighten to go through it again, and so on. Each swap is a leap, and only leaps bring steam and points. The engine doesn't matter, and the third star is for 50 points. Starting again, going on to the next tunnel and going back to the menu all keep the event.

## Limits

- In a narrow window, the menu may shade the pilot's ring and figures.
- Saved text that's cut short or garbled loses that event's records.
- A puff that forms round your ring isn't threaded when you come out of it.
- M and R do nothing in the menu or the gate report.
- In a short window, the pause opens scrolled past its heading.
- In a short window, a result's buttons may need a scroll to be seen.

## The rules

A *tick* is a sixtieth of a second. A *run* is a race or a trial, and its *run-out* is the two seconds in which the rings drift on after its end. The *pilot* is the computer's player, who flies behind the menu. *Any window* is one of at least 320 by 568, or at least 568 by 320.

Under each rule is what's proved of it, and what's only tested. This much applies to them all:

- The proofs cover what the game works out, and not what the page does with it. So the controls, gauges, notices, results, drawings, replay and saving are only tested. The tests of drawings look at samples.
- The proofs about threadings, leaps, the mark and the hint follow each puff by a label. It's proved that no two puffs in the tunnel share a label, but only tested that a puff keeps its own from tick to tick.
- Threadings, gates and the hint go by positions that are rounded to centimeters.
- It isn't proved that a run must end, or that the game can't stop with an error.

**The player's ring and the engine's rings push on each other by the same law.** Each ring is a pair of whirls, and is carried by the wind from all of them. The law is made for the game, and isn't exact physics. Only the player's ring is steered, gains steam from a threading or loses it at a gate. A faded ring of either kind pushes on nothing, from the next tick on. The player's still drifts with the air, unseen, and the picture follows it to the end of the run-out.

- Proved: one formula moves every ring, from the tunnel's draft and one pull from each ring that hasn't faded. A pull depends on the two rings' positions, sizes and steam, and not on whose they are. Nothing else moves a ring but your steering, which changes only your height and size. Once your ring has faded, the puffs move just as they would without it. A puff leaves only when it has faded. Your steam fades by the same formula as a puff's, except on a tick with a threading or a missed gate.
- Only tested: what that formula does. A tighter ring is faster, two rings leapfrog, a pull is in proportion to steam, what one ring gives another it loses, every ring fades, and a faded one drifts on smoothly. The order of adding up the pulls changes no more than the last digits.
- Only tested: the amounts. These are how fast you can steer, how little steam counts as faded, and how much a threading or a leap adds and a miss spills.

**A threading counts once, and only when one ring passes wholly through another.** It counts whether you go through a puff or it goes through you. Each whole passage of a leapfrog is a new threading. Those between two puffs aren't scored. A threading needs 24 cm between the two circles all the way through, for their steam. In a race, every threading adds the same steam, however faint the puff, though a ring holds no more than it started with.

- Proved: however you steer, each whole passage up to the finish counts once, with the right ring inside, and nothing else counts. In a whole passage, one ring enters the other, stays inside its hole for a tick or more, and comes clear on the far side. The Threadings gauge is given the count so far.
- Only tested: that the gap needed is 24 cm, and that no ring is so fast as to jump through another between two ticks, which wouldn't count.

**Points come only from leaps, and each leap scores once, by its place in its chain.** A trial has the race's puffs, gates, steering, law and threadings. A threading is a leap when your last one with that same puff had the other ring inside, so the first with a puff never is. A leap adds the steam that a threading adds in a race, and a trial's other threadings add none.

Leaps in a row with one puff make a chain, whose leaps score 1, 2, 3, 4 and 5 points, and then 5 each. A threading that's no leap ends that puff's chain. A missed gate ends every chain, but forgets no turns, so the next swap is a leap that scores 1. On one tick, leaps are scored before a miss. Points are never taken away, and nothing scores after the end.

- Proved: however you steer, leaps, chains and points follow these rules, and a race has no leaps. A threading that's no leap brings a trial no steam. The Points gauge is given the points so far, in the replay too, and the longest chain is worked out correctly.
- Only tested: that a leap does add steam.

**A trial shows whose turn it is.** The puff that you last threaded is marked while it's within 6 m of you along the tunnel, and a hint then says to tighten on your turn, and to widen on the puff's. But if it's your turn and the puff is more than 24 cm behind you, the hint says to widen and drop back. If it's the puff's turn and it's more than 24 cm ahead, the hint says to tighten and get past it. Neither the mark nor the hint hides a gate's verdict or advice. The mark goes when the puff fades or the trial ends. If two puffs are threaded on one tick, the younger is marked.

Each leap shows its points by your ring, and has its own bead on the braid, and its own sound in place of a threading's chime. The replay shows the mark and the points, but the hint, like a gate's advice, shows only while you're steering. No words in a trial praise beating the engine, or promise steam for a plain threading.

- Proved: the puff that you last threaded is chosen for the mark just while the trial is on, and the puff is still there and within 6 m. It's the puff's turn just when it was you who went through.
- Proved: there's a hint for just the ticks with a mark. It says to widen, and not to tighten, when the marked puff is more than 24 cm behind you, and the reverse when it's more than 24 cm ahead. It names whose turn it is unless the puff is more than 24 cm on the wrong side.
- Only tested: the rest of the hint's words.

**No figure by your ring covers another.** A figure is a leap's points, such as "+3". Leaps that come less than a third of a second after a figure's first one are added to it as they come, so it shows their sum. Behind the menu, the figures are ahead of the ring.

- Proved: the figures that show at one time are each given a different one of three rows. Taken together, a trial's figures add up to its points.
- Only tested: that each figure is shown, at the right time and with the sum of its own leaps, and that the rows are drawn far enough apart.

**A trial has at most one spare puff, and only if you called it.** It appears on the tick after the call, once the rings have moved, 3 m ahead of your ring and at its height, shifted just enough to fit between the floor and the roof. It has the size, steam and sound of a new puff from the engine, and from then on it's a puff like any other. If the engine puffs on the same tick, they're two puffs, and the spare is the younger. Calling costs nothing, and every new start brings a fresh one.

A call in the countdown, a pause or the run-out does nothing and doesn't use it up, and the button is disabled whenever a call would do nothing. A call that's made just before a pause is answered on the first tick after it. From a trial's countdown to the end of its run-out, Space presses no button, but in the pause it works the buttons as usual. A race has no spare puff, and the pilot never calls one. A race, or a trial with no call, comes out as it did before there were spare puffs.

- Proved: the first call in a trial that hasn't ended brings one spare puff on the next tick, at that place and with that size and steam, and costs nothing. Any other call does nothing. There's no spare puff in a race, or without a call. What's proved of the law, threadings and leaps covers the spare too.
- Checked by the compiler: every call goes through the one function that's meant to refuse it in the menu, the countdown and a pause.
- Only tested: that this function does refuse it in the countdown and a pause, and that runs with no call come out as they did before.

**A failed gate always says whether size or position caused the miss.** A gate goes by the ring's circle alone, and allows nothing for its steam.

- Proved: a gate is cleared just when the ring fits it. A miss is blamed on size when no height would have done. It's blamed on position when another height would have done, or when no size would have. The verdict's words name just the causes that were blamed.
- Proved: every gate that you reach before the run ends is judged once, in order, on your first tick there. So a ring that reaches daylight has had a verdict at every gate. The notice is given the latest verdict of the last three seconds, and the Gates gauge the number cleared so far.
- Only tested: the words for which way the ring was wrong, such as "too high", and that the beams are drawn where the gate wants the ring.

**No tip, verdict, advice, hint or label hides your ring.** In any window, in a run or its replay, they're all below the floor, whole, and clear of each other. The tip is at the bottom, and is left out for as long as there's no room for it under the rest. The countdown and the closing banner do lie over the tunnel.

- Only tested: all of this, at a few crowded moments in 60 windows, with one set of fonts at their usual size.

**A drag moves the ring only as far as the pointer moves, from wherever the start or the keys last left it.** A drag that's held when a race starts carries on from the new ring, and its moves during the countdown count. While a steering key is down, the keys alone steer, and the pointer's moves aren't saved up. When the last one is let go, even during the countdown, the drag carries on from the height and size that the ring has then. A still drag holds the ring against the puffs' pull, and a pause ends a drag.

- Only tested: all of this, by examples and by random mixes of keys, drags, restarts and pauses.

**Mute and Pause answer a tap once, even while another finger steers.** They act as the finger lifts from the button. Mute leaves the drag going.

- Only tested: all of this, with simulated fingers.

**A star is given just when it's earned, and a best run is never lost to a worse one.** A finish on the same tick as the chimney is a dead heat, which the engine wins.

- Proved: a run ends on the first tick when the ring is out or has faded, and no threading or gate counts after that. A race has a score just when the ring got out, with that tick as its time. The second star is given just when every gate was cleared, and the third just when the chimney was still inside.
- Proved: after a race, its tunnel's record is the better of that race and the old record, by stars and then time. The other tunnels' records don't change.
- Only tested: where the chimney is on a tick, that a tie is no new best, that the pilot earns you nothing, and that three stars can be won in every tunnel, in both events.

**A trial and a race never touch each other's records.** A trial earns a star for daylight, another for clearing every gate, and another for 50 points or more. A ring that fades earns nothing. The browser keeps each tunnel's best trial, by stars, then points, then the shorter time, and a full tie is no new best. Saves from before trials keep all their runs.

- Proved: a trial's stars, points and time follow these rules. After a trial, its tunnel's record is the better of that trial and the old record, and the other tunnels' records don't change. A trial's score is never put among the races' records, or the reverse.
- Only tested: that the two kinds are saved apart, even with two tabs racing, and are read back past an entry with a value that's missing or of the wrong kind.
- Not covered: the browser has no lock, so if two tabs save within a few milliseconds, one run may be lost.

**A race sounds each event as it happens, and a muted game starts no sound.**

- Checked by the compiler: every sound goes through the one function that's meant to heed the mute.
- Only tested: that it does, and which sounds are sent on which tick. Those tests listen in the speaker's place. Nothing checks what the browser then plays, or how it sounds.

**The finish replays the whole run in slow motion.**

- Proved: every tick is recorded for the replay, as it was flown.

**A result opens with its whole headline in view, and Fly again has the focus.** That's so in any window, though the rest may need scrolling, and even if a steering key is still held. The braid's legend takes five lines at most.

- Only tested: all of this. Results are opened in the smallest windows, and then read in 60.

## The code

site/src/rules has the rules, with no vars or views. site/src/paint draws on the canvases. The rest of site/src is the page's state and its views, starting from app.stet and game.stet. A `Run` is one race or trial, and rules/leap.stet works a trial's leaps out from its threadings and missed gates. rules/figure.stet puts them together into the figures by the ring. notices.css finds the floor by the same figures as paint/camera.stet, and the tests check one against the other.

The page uses Stet's look, icons, tabs, dialog, shortcuts, tooltips and data table. It leaves these out:

- Toasts, for a gate's verdict. A toast runs on the real clock, and a verdict has to follow the race's clock through a pause or a replay.
- Tabs, for Race or Trial. That choice changes the whole menu and has no panel of its own, so it uses the look's segmented buttons.
- Shortcuts, for steering, which needs keys that are held.
- Tooltips, on the buttons that show during a race. An open tooltip takes the Escape that should pause.
