# Leapfrogging Steam Rings

A race in a web page. You're a ring of steam in a railway tunnel, and the engine ahead leaves a line of puffs. Thread them to slingshot forward and top up your steam, fit each hoop and signal, and reach daylight before you fade. The finish replays the race in slow motion, above a chart that shows every ring as a strand of a braid.

It's written in Stet, whose pages are experimental. It has been tried only in Chromium.

    stet run --watch    # serves the page, and prints its address
    stet test           # the page's tests need Chromium
    stet prove

## How to play

| Key | Drag | |
|-|-|-|
| → or D | right | Tighten. A tight ring is fast, and fades sooner. |
| ← or A | left | Widen. A wide ring is slow, and lets puffs through. |
| ↑ ↓ or W S | up, down | Climb and dive. |

Escape pauses, R starts again, and M turns the sound on or off. In a trial, Space or the Spare puff button calls your one spare puff. The steering keys go by their places on a QWERTY keyboard, and only steer. So on Colemak, where one of them types R, start again from the pause.

A hoop throws one beam, and wants your whole ring inside it. A signal throws two, and wants your top in one and your bottom in the other. The beams turn green when you're lined up. A miss spills some of your steam.

There are four tunnels. Getting out of one earns a star, with another if you cleared every gate, and another if you got out before the engine's chimney. The browser keeps your best run in each, going by stars first and then by time. A saved run that can't be read is left out, and the others stand.

Each tunnel has two events, the race and a trial, and the menu opens on Race. A trial is won by leapfrogging: go through a puff, widen to let it through you, tighten to go through it again, and so on. Each swap is a leap, and only leaps bring steam and points. The engine doesn't matter, and the third star is for 50 points. Starting again, going on to the next tunnel and going back to the menu all keep the event.

## The rules

**The player's ring and the engine's rings push on each other by the same law.** Each ring is a pair of whirls, and is carried by the wind from all of them. The law is made for the game, and isn't exact physics. Only the player's ring is steered, gains steam from a threading or loses it at a gate. A faded ring of either kind pushes on nothing, from the next tick on. The player's still drifts with the air, unseen, and the picture follows it to the end of the run-out.

- Proved: on each tick, once the player has steered, every ring moves by the same function of the draft and of one pull from each ring that hasn't faded. So once the player's ring has faded, before the finish or after it, the puffs move just as they would without it. A pull depends only on the two rings' positions, sizes and steam, and not on whose they are or where they come in the list. Nothing else moves a ring, and steering changes only height and size. A puff leaves only when it has faded. The player's steam follows the same law, except on a tick with a threading or a missed gate.
- Only tested: the formulas for a pull and a move, which the claims share with the code. That is, a tighter ring is faster, two rings leapfrog, a pull is in proportion to steam, what one ring gives another it loses, and every ring fades. It's also only tested how little steam counts as faded, that a faded ring drifts on smoothly, that the order of adding up the pulls changes no more than the last digits, how fast a ring can be steered, and how much steam a threading adds or a miss spills.

**A threading counts once, and only when one ring passes wholly through another.** It counts whether you go through a puff or it goes through you. Each whole passage of a leapfrog is a new threading. Those between two puffs aren't scored. A threading needs 24 cm between the two circles all the way through, for their steam. In a race, every threading adds the same steam, however faint the puff, though a ring holds no more than it started with.

- Proved: however a race is steered, its threadings are exactly the whole passages that its film shows up to the finish. Each is listed once, with its tick, its puff, and which ring went through which. A whole passage is one in which a ring comes clear of the other, having entered from the far side and been inside its hole on every tick between, of which there's at least one. It can't count again until they have nested again. The figure for the gauge counts all of them so far.
- Only tested: that no ring is so fast as to jump through another between two ticks, which wouldn't count, and that the gauge and the result show the count.

**Points come only from leaps, and each leap scores once, by its place in its chain.** A trial has the race's puffs, gates, steering, law and threadings. A threading is a leap when your last one with that same puff had the other ring inside, so the first with a puff never is. A leap adds the steam that a threading adds in a race, and a trial's other threadings add none. Leaps in a row with one puff make a chain, whose leaps score 1, 2, 3, 4 and 5 points, and then 5 each. A threading that's no leap ends that puff's chain. A missed gate ends every chain, but forgets no turns, so the next swap is a leap that scores 1. On one tick, leaps are scored before a miss. Points are never taken away, and nothing scores after the end.

- Proved: however a trial is steered, its leaps are just those of its threadings that swap roles with the same puff's last one. Each is listed once, at the place in its chain that these rules give, and scores that many points, up to five. No later tick takes a leap away or changes its place, and none is added after the end. A race has no leaps. The figure for the Points gauge adds up the leaps so far, in the replay too, and the longest chain is the highest place that a leap reached. On a tick with no leap and no missed gate, the player's steam follows the law alone.
- Only tested: that a leap adds steam, and how much, and that the gauge and the result show the figures.

**A trial shows whose turn it is.** The puff that you last threaded is marked while it's within 6 m of you along the tunnel, and a hint then says to widen or to tighten. Neither hides a gate's verdict or advice. Each leap shows its points by your ring, and has its own sound and its own bead on the braid. No words in a trial praise beating the engine, or promise steam for a plain threading. The mark goes when the puff fades or the trial ends. The replay shows the mark and the points, but the hint, like a gate's advice, shows only while you're steering. If two puffs are threaded on one tick, the younger is marked. A leap's sound takes the place of a threading's chime.

- Proved: a puff is picked for the mark just when it's the last that was threaded in a trial that's still on, and is still there and within 6 m. It's the puff's turn just when you went through it.
- Only tested: the drawings, the words and where they go, and which sound is sent.

**No figure by your ring covers another.** Leaps that come less than a third of a second after a figure's first one are added to it as they come, so it shows their sum. Behind the menu, the figures are ahead of the ring, clear of the menu's shade.

- Proved: no two of the figures that are picked for a tick are in the same one of the three rows. Putting leaps together into figures loses no point, and counts none twice.
- Only tested: which leaps share a figure, when it shows, and that the rows are drawn far enough apart.

**A trial has at most one spare puff, and only if you called it.** It appears on the tick after the call, once the rings have moved, 3 m ahead of your ring and at its height, shifted just enough to fit between the floor and the roof. It has the size, steam and sound of a new puff from the engine, and from then on it's a puff like any other. If the engine puffs on the same tick, they're two puffs, and the spare is the younger. Calling costs nothing, and every new start brings a fresh one. A call in the countdown, a pause or the run-out does nothing and doesn't use it up, and the button is disabled whenever a call would do nothing. A call that's made just before a pause is answered on the first tick after it. From a trial's countdown to the end of its run-out, Space presses no button, but in the pause it works the buttons as usual. A race has no spare puff, and the pilot never calls one. A race, or a trial with no call, comes out as it did before there were spare puffs.

- Proved: a run starts with no call made. Only the first call in a trial that hasn't ended is heard, and it changes nothing but to make the spare due on the next tick. On that tick, and no other, a ring is added beside the engine's, at that place and with that size and steam. The whole film has no spare puff but that one, and none at all in a race or without a call. No puff is ever taken for another. What's proved above of the law, threadings and leaps covers the spare too.
- Checked by the compiler: the spare is called from just one function, which is the page's and not the pilot's.
- Only tested: that this function heeds the countdown and the pause, and the key, the button, the sound and the drawings. So is the fact that runs with no call have the results that they had before.

**A failed gate always says whether size or position caused the miss.** A gate goes by the ring's circle alone, and allows nothing for its steam.

- Proved: a gate is cleared exactly when the ring fits it. Size is blamed exactly when no height would have done. Position is blamed exactly when another height would have done, or when no size would have. The verdict's words name just the causes that were blamed. Every gate that the ring reaches before the race ends is judged once, in order, as the ring was on its first tick there. So a ring that reaches daylight has had a verdict at every gate. The verdict that's picked for the notice is the latest of the last three seconds, whatever it says.
- Only tested: that the notice, the gate report and the route show each gate's own verdict, the words for which way the ring was wrong, and that the beams are drawn where the gate wants the ring.

**A drag moves the ring only as far as the pointer moves, from wherever the start or the keys last left it.** A drag that's held when a race starts carries on from the new ring, and its moves during the countdown count. While a steering key is down, the keys alone steer, and the pointer's moves aren't saved up. When the last one is let go, even during the countdown, the drag carries on from the height and size that the ring has then. A still drag holds the ring against the puffs' pull, and a pause ends a drag.

- Only tested: all of this, by examples and by random mixes of keys, drags, restarts and pauses.

**A star is given just when it's earned, and a best run is never lost to a worse one.** A finish on the same tick as the chimney is a dead heat, which the engine wins. A tick is a sixtieth of a second.

- Proved: a race ends on the first tick when the ring is out or has faded, and no threading or gate counts after that. It has a score just when the ring got out, with that tick as its time. The second star is given just when every gate was cleared, and the third just when the chimney was still inside. Entering a race keeps its score just when that's a new best for the tunnel where it was flown, and leaves the other tunnels alone. It never costs a star, and a best time gets slower only in return for more stars. Afterward, the tunnel has a record that's at least as good as that score.
- Only tested: where the chimney is on a tick, and that a tie is no new best. So is the page's part: that it enters the player's races and not the pilot's, saves the records, even with two tabs racing, reads them back and shows them. The browser has no lock, so if two tabs save within a few milliseconds, one run may be lost.

**A trial and a race never touch each other's records.** A trial earns a star for daylight, another for clearing every gate, and another for 50 points or more. A ring that fades earns nothing. The browser keeps each tunnel's best trial, by stars, then points, then the shorter time, and a full tie is no new best. Saves from before trials keep all their runs, and a damaged entry of either kind loses only itself.

- Proved: a trial has a score just when the ring got out, with its leaps' points, its time, and a star for each of those goals that it met. Entering it keeps that score just when it's a new best for its tunnel, which a full tie isn't, and leaves the other tunnels alone. A record never loses a star, loses points only for a star, and gets slower only for a star or a point. Afterward, the tunnel has a record that's at least as good as that score. Entering a trial among the races' records changes nothing, and nor does the reverse.
- Only tested: that the page saves the two kinds under their own keys, reads them back past any damage, and shows the chosen event's.

**A race sounds each event as it happens, and a muted game starts no sound.**

- Checked by the compiler: sounds are sent to the speaker from just one function.
- Only tested: that this function heeds the mute, and which sounds are sent on which tick. Those tests listen in the speaker's place. Nothing checks what the browser then plays, or how it sounds.

The claims about threadings and gates go by positions that are rounded to centimeters. Every claim is about calls that return, and none says that a race can't panic or must end.

It's also proved that each tick is added to the replay's film, and that the figure for the Gates gauge counts those cleared so far. The other gauges, the advice, the controls and the replay are only tested. So is the fact that three stars can be won in every tunnel, in both events. Tests sample the drawings of the rings, the beams, the sparks, a trial's mark and points, and the braid with its beads.

## The code

site/src/rules has the rules, with no vars or views. site/src/paint draws on the canvases. The rest of site/src is the page's state and its views, starting from app.stet and game.stet. A `Race` is one run in either event, and rules/leap.stet works a trial's leaps out from its threadings and missed gates. rules/figure.stet puts them together into the figures by the ring.

The page uses Stet's look, icons, tabs, dialog, shortcuts, tooltips and data table. It leaves these out:

- Toasts, for a gate's verdict. A toast runs on the real clock, and a verdict has to follow the race's clock through a pause or a replay.
- Tabs, for Race or Trial. That choice changes the whole menu and has no panel of its own, so it uses the look's segmented buttons.
- Shortcuts, for steering, which needs keys that are held.
- Tooltips, on the buttons that show during a race. An open tooltip takes the Escape that should pause.
