# Leapfrogging Steam Rings

Two smoke rings that travel together take turns shooting through each other, and this game is built on that trick. You're a ring of steam in a railway tunnel, and the engine ahead leaves a line of puffs. You thread them to slingshot forward and top up your steam, fit each gate, and try to reach daylight before you fade.

The game is a web page, written in Stet. It has been tried only in Chromium.

## Run it

From this folder, start the server, and open the address that it prints.

    $ stet run
    Open http://127.0.0.1:8080

The menu opens on Primrose Hill's race. Press Fly, hold → before the countdown ends, and keep holding only that key. Half a minute later, the result says:

    First out, in 29.68 s!
    16 threadings · 1 of 4 gates · new best

That earns two stars. For the third, you have to steer through the gates too.

## How to play

| Key | Drag | What it does |
|-|-|-|
| → or D | right | Tightens your ring, which makes it faster but fades it sooner. |
| ← or A | left | Widens your ring, which slows it and lets puffs through. |
| ↑ ↓ or W S | up, down | Climbs and dives. |
| Space | | Calls a trial's one spare puff, as the Spare puff button does. |
| Escape | | Pauses. |
| R | | Starts again. |
| M | | Turns the sound on or off. |

There are two kinds of gate. A hoop throws one beam, and wants your whole ring inside it. A signal throws two, and wants your top in one and your bottom in the other. The beams turn green when you're lined up, and a miss spills some of your steam.

Each of the four tunnels has two events. A **race** is won by getting out before the engine. A **trial** is won by leapfrogging: you go through a puff, widen to let it through you, tighten to go through it again, and so on. Each swap is a *leap*, and in a trial only leaps bring steam and points.

A *run* is a race or a trial. It can earn three stars, and the browser keeps your best. Afterward it's replayed in slow motion, above a chart that shows every ring as a strand of a braid.

## What's proved, and what's only tested

`stet prove` proves these things of the game's rules, however you steer:

- One formula moves your ring and every puff, and a faded ring pulls on nothing.
- Each whole passage of one ring through another counts once, and nothing else counts.
- Every gate that you reach is judged once, and a miss names just the causes that were at fault.
- Leaps, chains and points are counted as the rules below say. The figures by your ring add up to the points, and no two are given the same row at once.
- The right puff is chosen for the mark, and the hint never sends you away from it.
- A trial has a spare puff just when you've called it, and never a second.
- A run ends on the first tick when you're out or have faded, and every tick is recorded for the replay.
- A star is given just when it's earned, and a record is never lost to a worse run or to the other event.

The compiler also checks that every sound goes through the function that heeds the mute, and every call for the spare puff through the one that heeds the countdown and the pause.

`stet test` needs Chromium, and covers the rest:

- Everything that the page does is only tested, which means the controls, gauges, notices, results, drawings, replay, mute and saving. The tests look at samples of the drawings, lay out 60 windows with one set of fonts, simulate the fingers, and listen in the speaker's place.
- What the formula does is only tested, such as that rings leapfrog. So are the amounts, such as how fast you steer, the gap that a threading needs, where the chimney is, and how much steam is gained or spilled.
- Only tests check the exact words of verdicts and hints, when each figure shows, and that three stars can be won everywhere.
- The proofs follow each puff by a label. It's only tested that a puff keeps its label, and that no ring jumps through another between two ticks.

It isn't proved that a run must end, or that the game can't stop with an error. Nothing checks how the game sounds.

## Limits

- In a narrow window, the menu may shade the pilot's ring and figures.
- Saved text that's cut short or garbled loses that event's records.
- A puff that forms round your ring isn't threaded when you come out of it.
- M and R do nothing in the menu or the gate report.
- In a short window, the pause opens scrolled past its heading.
- In a short window, a result's buttons may need a scroll to be seen.

## The rules

A *tick* is a sixtieth of a second. A run's *run-out* is the two seconds in which the rings drift on after its end. The *pilot* is the computer's player, who flies behind the menu. *Any window* is one of at least 320 by 568, or at least 568 by 320. Threadings, gates and the hint go by positions that are rounded to centimeters.

The first three rules are SPEC.md's.

**The player's ring and the engine's rings push on each other by the same law.** Each ring is a pair of whirls, and is carried by the tunnel's draft and the wind from all of them. The law is made for the game, and isn't exact physics. A pull depends on the two rings' positions, sizes and steam, and not on whose they are. Every ring fades by the same formula, and a puff leaves only when it has faded. Only your ring is steered, which changes just its height and size, and only yours gains or spills steam. A faded ring pushes on nothing from the next tick on, though yours drifts on unseen, and the picture follows it through the run-out.

**A threading counts once, and only when one ring passes wholly through another.** One ring has to enter the other, stay inside its hole for a tick or more with 24 cm between the two circles, and come clear on the far side. It counts whether you go through a puff or it goes through you, and each passage of a leapfrog is a new one. Those between two puffs aren't scored. In a race, every threading adds the same steam, however faint the puff, though a ring holds no more than it started with.

**A failed gate always says whether size or position caused the miss.** Each gate is judged once, in order, on your first tick there. It goes by the ring's circle alone, and allows nothing for its steam. A miss is blamed on size when no height would have done. It's blamed on position when another height would have done, or when no size would have. A verdict shows for three seconds, unless a later one replaces it.

**Points come only from leaps, and each leap scores once.** A trial has the race's puffs, gates, steering and threadings, and a race has no leaps. A threading is a leap when your last one with that puff had the other ring inside, so the first with a puff never is. A leap adds the steam that a threading adds in a race, and a trial's other threadings add none. Leaps in a row with one puff make a chain, whose links score 1, 2, 3, 4 and 5 points, and then 5 each. A threading that's no leap ends that puff's chain. A missed gate ends every chain, after any leaps of its own tick, but the next swap is still a leap, and scores 1. Points are never taken away.

**A trial shows whose turn it is.** The puff that you last threaded is marked while it's within 6 m of you along the tunnel, until it fades or the trial ends. Of two that are threaded on one tick, the younger is marked. While there's a mark, a hint says to tighten on your turn, and to widen on the puff's, which is when you were the one who went through. But whoever's turn it is, the hint says to widen when the puff is more than 24 cm behind you, and to tighten when it's more than 24 cm ahead. The replay shows the mark, but the hint and a gate's advice show only while you're steering. No words in a trial praise beating the engine, or promise steam for a plain threading.

**Each leap is shown, and no figure covers another.** A figure, such as "+3", shows a leap's points by your ring, in the run and its replay. Leaps that come less than a third of a second after a figure's first one are added to it as they come. Behind the menu, the figures are ahead of the ring. A leap also has its own bead on the braid, and its own sound in place of a threading's chime.

**A trial has at most one spare puff, and only if you called it.** It appears on the tick after the call, once the rings have moved, 3 m ahead of your ring and at its height, shifted just enough to fit between the floor and the roof. It has the size, steam and sound of a new puff from the engine, and is then a puff like any other. If the engine puffs on the same tick, the spare is the younger of the two. Calling costs nothing, and every new start brings a fresh one. A call in the countdown, a pause or the run-out does nothing and uses nothing up, and the button is disabled whenever a call would do nothing. A call just before a pause is answered on the first tick after it. A race has no spare puff, and the pilot never calls one.

**A star is given just when it's earned.** A run ends on the first tick when your ring is out or has faded, and nothing counts after that. A ring that fades earns nothing, and the pilot earns you nothing. Getting out earns one star, and clearing every gate another. A race's third star is for getting out before the engine's chimney, which wins a dead heat. A trial's is for 50 points or more, and there the engine doesn't matter.

**A best run is never lost to a worse one.** The browser keeps each tunnel's best race, by stars and then time, and its best trial, by stars, then points, then time. A tie is no new best. A run never touches the records of another tunnel or of the other event, and a saved entry with a value that's missing or of the wrong kind loses only itself. The browser has no lock, so if two tabs save within a few milliseconds, one run may be lost.

**Only the menu changes the event.** It opens on Race. Starting again, going on to the next tunnel and going back to the menu all keep the event.

**A key does one job.** The steering keys go by their places on a QWERTY keyboard, and only steer. So on Colemak, where one of them types R, start again from the pause. R and M work in a run, its pause and its replay. From a trial's countdown to the end of its run-out, Space presses no button, but in the pause it works the buttons as usual.

**A drag moves the ring only as far as the pointer moves, from wherever the start or the keys last left it.** A drag that's held when a run starts carries on from the new ring, and its moves during the countdown count. While a steering key is down, the keys alone steer, and the pointer's moves aren't saved up. When the last one is let go, even during the countdown, the drag carries on from the height and size that the ring has then. A still drag holds the ring against the puffs' pull, and a pause ends a drag.

**Mute and Pause answer a tap once, even while another finger steers.** They act as the finger lifts from the button, and Mute leaves the drag going.

**A run sounds each event as it happens, and a muted game starts no sound.**

**No tip, verdict, advice, hint or label hides your ring.** In any window, in a run or its replay, they're all below the floor, whole, and clear of each other, and the mark hides none of them. The tip is at the bottom, and is left out for as long as there's no room for it under the rest. The countdown and the closing banner do lie over the tunnel.

**The finish shows the result, and replays the whole run in slow motion.** In any window, the result opens with its whole headline in view and Fly again focused, even if a steering key is still held. The braid's legend takes five lines at most. The replay's gauges read as they did at the time.

## The code

site/src/rules has the rules and their claims, with no vars or views. Start with `Run.advance` in rules/run.stet, which is one tick. site/src/paint draws on the canvases. The rest of site/src is the page: app.stet lays it out, game.stet holds the run and its clock, keyboard.stet says what each key does, and records.stet keeps the best runs.

The tests share a few files of helpers. rules/flying.tests flies a run by the rules alone, and playing.tests plays one on the page. picture.tests and lettering.tests read the canvas, and layout.tests checks what fits in a window.

The page uses Stet's look, icons, tabs, dialog, shortcuts, tooltips and data table. It leaves them out in four places:

- A gate's verdict isn't a toast. A toast runs on the real clock, and a verdict has to follow the run's clock through a pause or a replay.
- Race and Trial aren't tabs. That choice changes the whole menu and has no panel of its own, so it uses the look's segmented buttons.
- Steering doesn't use shortcuts, since it needs keys that are held.
- The buttons that show during a run have no tooltips, since an open one takes the Escape that should pause.
