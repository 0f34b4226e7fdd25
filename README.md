# Leapfrogging Steam Rings

A race in a web page. You're a ring of steam in a railway tunnel, and the engine ahead leaves a line of puffs. Thread them to slingshot forward and top up your steam, fit each hoop and signal, and reach daylight before you fade. The finish replays the race in slow motion, above a chart that shows every ring as a strand of a braid.

It's written in Stet, whose pages are experimental. It has been tried only in Chromium.

    stet run --watch    # serves the page, and prints its address
    stet test           # the page's tests need Chromium
    stet prove

## How to play

| Key | Drag | |
|-|-|-|
| → or D | right | Tighten. A tight ring is fast, and fades sooner. |
| ← or A | left | Widen. A wide ring is slow, and lets puffs through. |
| ↑ ↓ or W S | up, down | Climb and dive. |

Escape pauses, R starts again, and M turns the sound on or off.

A hoop throws one beam, and wants your whole ring inside it. A signal throws two, and wants your top in one and your bottom in the other. The beams turn green when you're lined up. A miss spills some of your steam.

There are four tunnels. Getting out of one earns a star, with another if you cleared every gate, and another if you got out before the engine's chimney. The browser keeps your best run in each, going by stars first and then by time.

## The rules

**The player's ring and the engine's rings push on each other by the same law.** Each ring is a pair of whirls, and is carried by the wind from all of them. The law is made for the game, and isn't exact physics. Only the player's ring is steered, gains steam from a threading or loses it at a gate.

- Proved: the step that moves the rings applies one function to every ring, and gives it the same list of all the rings.
- Only tested: that a race moves an unsteered ring and the puffs in no other way, and all that the law itself does. That is, a tighter ring is faster, two rings leapfrog, what one gives another it loses, and every ring fades.

**A threading counts once, and only when one ring passes wholly through another.** It counts whether you go through a puff or it goes through you. Each whole passage of a leapfrog is a new threading. Those between two puffs aren't scored.

- Proved: for any history of two rings' positions, a threading counts exactly when one comes clear of the other, having entered from the far side and stayed inside its hole on every tick between. It can't count again until they have nested again.
- Only tested: that a race follows every puff on every tick and adds up the counts, and the rounding of positions to centimeters.

**A failed gate always says whether size or position caused the miss.**

- Proved: a gate is cleared exactly when the ring fits it. Size is blamed exactly when no height would have done. Position is blamed exactly when another height would have done, or when no size would have. The verdict's words name just the causes that were blamed. Gates are judged in order, at most once each, and never early.
- Only tested: that each gate is judged as soon as it's reached, that the page shows the verdict, and that the beams are drawn where the gate wants the ring.

It's also proved that each tick is added to the replay's film, that no threading or gate counts after the finish, and that entering a score never makes a best run worse. Saving, the gauges, the stars, the controls, the replay and the drawings are only tested. So is the fact that three stars can be won in every tunnel. Tests check which sounds a race calls for, but not how they sound.

## The code

site/src/rules has the rules, with no vars or views. site/src/paint draws on the canvases. The rest of site/src is the page's state and its views, starting from app.stet and game.stet.

The page uses Stet's look, icons, tabs, dialog, shortcuts, tooltips and data table. It leaves these out:

- Toasts, for a gate's verdict. A toast runs on the real clock, and a verdict has to follow the race's clock through a pause or a replay.
- Shortcuts, for steering, which needs keys that are held.
- Tooltips, on the two buttons that show during a race. An open tooltip takes the Escape that should pause.
