# Where We Were Standing

This web page shows how small errors of memory spread through a crowd. An imagined football match is played on Tuvalu's runway. When the siren goes, each player remembers how far they are from two things nearby, such as a painted stripe and a cousin, and everyone runs off for the plane. Afterwards they go back one at a time, each to where two compass arcs cross. They misjudge their distances, and some wish themselves nearer the goal.

- A **flight** is one such interruption, from the siren until play resumes.
- A player's **chain** is the memories that placed them. It has a **link** for that player, and one for everyone they measured from, at any remove.
- The **print** is a picture that grows with every flight. Ink fills the gap between where each player stood and where they went back. A flight's ink is **wet** until play resumes, and **dry** after that.

## Try it

You need Stet, and Node 22.15 or later. Stet's pages are experimental, and this one has only been tried in Chromium.

    stet run --watch

1. Open <http://127.0.0.1:8080/?match=11>. The match plays by itself.
2. Choose "2 Tavita" from the list beside "Says who?".
3. After about a minute the last player is back, and the caption gives its verdict for five seconds. Press P to pause there.

The caption then reads:

> Near enough
>
> On average, players are 1.1 m out, and strikers 51 cm nearer the goal.

Tavita's chain has six links, latest first, which are 1.4 m, 1.7 m, 52 cm, 1.0 m, 71 cm and 61 cm out. Above them it says "Sina's mistake made the most difference."

While it's paused, slide "Sharpness of memory" or "Wishful thinking" to watch the errors spread. Press P again to play on. Later you can enlarge the print to zoom in, save it as a picture, look back at any flight in its log, or erase it all with "New sheet".

## What's proved, and what's only tested

The proofs cover the places, chains and numbers that the page works out.

- **The plane never lands until the runway is clear.** While it's in, no person, ball, goal, dog or bicycle overlaps the runway, and none vanishes or shrinks to make way. Each counts as a circle.
- **With perfect memory and no wishing, everyone returns exactly.** With any settings, each player takes one turn, and ends on the place that was worked out for them.
- **A player's arcs lead to within 3 cm of the first,** and of the second too if they meet, on the remembered side. A wish never leads away from its goal, or past it.
- **Nobody who stood on the pitch is put back off it,** except in flights that the page saved before it had this rule. Keeping them on takes them no further than its nearest spot.
- **A chain is the whole story.** It has just those whom the player relies on, and nobody else's mistake can move them. How far each link moved them, and which one "Mattered most", follow the rules below.
- **The print is in the order of its flights' numbers,** and the next number is one more than the highest that it's worked out from. Working it out from the whole print is only tested.
- **A flight's record gives back its players, memories and places,** and never a chain that disagrees with those places. Choosing and replaying don't change it. That it's made as play resumes, and kept by the browser, is only tested.
- **"New sheet" erases the print only after a yes.** The compiler also checks that no control of an open flight can write to the saved print.

Everything that's drawn or written is only tested, including that the figures fit their circles and the painted runway is the proved one. So are the controls, clicks, football, tabs and damaged storage, how far haze stretches a distance, which goal a player wishes for, and that the runway does clear and a rebuilding does end. Count no other rule below as proved.

The proofs don't rule out the page stopping with an error, which tests on generated crowds look for. The sound is only tested for playing without an error, and nobody has listened to it.

## Rules and limits

### The match

- You can sound the siren early (S), pause (P), speed up or turn on the sound. A key acts once for each press, however long it's held.
- An address such as `/?match=7` starts the same match each time. If your device asks for less motion, the page starts paused.
- The crowd is from 6 to 40 players. Once the siren has gone, a change of crowd waits for play to resume.
- Sharpness and wishing apply to the flight under way, even to players who are back already, so its places, ink and figures all follow the sliders. Its players and their memories don't change.
- The siren stops each player on the nearest whole centimetre of the ground, which is 80 m by 39 m with its verges.
- The plane comes in the moment that the runway is clear, without finishing its circle, and its wings keep between the edges wherever it passes anyone. Meanwhile the runway shows only the plane, old ink and a chosen chain's lines and names. That chain's players wait on the verge, and the rings that mark where they stood are hidden.
- The goals go back to their marks. The ball goes back as far out as the first player ends up, but never over a line.
- The verdict is "Exactly here" if nobody is out. Otherwise it goes by the average as it's shown, and is "Near enough" up to "2.9 m" and "Somewhere about here" from "3.0 m" up.
- If the browser resets its graphics, the island, the print and any open flight are drawn again as soon as it allows, even while paused.

### Going back

A player first follows their two arcs, which go round the remembered things where those now stand. At the opening settings about one player in fifteen finds no place on both, and their link says that they made do.

| The arcs | Where the player goes |
|-|-|
| cross on the ground | To the crossing on the side that they remember |
| miss each other | To the point of the first arc that's nearest the second |
| have one centre, since both things ended up on one spot | To the first arc, straight along the runway |
| lead off the ground | To the nearest spot at its edge |

Next they wish themselves toward the goal that they attack, which tends to leave strikers nearer to it. Last, if anyone's mistakes have carried them off the pitch, they're **waved** onto its nearest spot.

- The pitch is the one that the ball keeps to, 68 m by 28 m. A player is on it if their disc's centre is, and its edge counts as on.
- Whoever relies on a waved player measures from the new place, and the ink and all the figures go by it.
- A waved player hurries through the rest of their turn, so that it takes no longer, both on the island and in a replay.
- Someone who was already over a line at the siren is waved only if mistakes would carry them further off than they stood, so they may still be off at the restart. For them a tiny slip can decide a long wave, and so a large "Moved" figure. The siren finds someone there in about one flight in thirty, and whenever newcomers are still running on.

### Chains

- Click a player, or pick one from the list, to see their chain for the latest siren. It stays the same from the restart until the next siren. Escape goes back to the whole match.
- A link is drawn as it was remembered until its player is back, and then as it was rebuilt. Its words then give any wish, and under that any wave. In the picture a wish is a plain line, and a wave is an orange arrow, or just its head if the wave is short.
- A name goes below its player if another is in the way, and is left to the list if there's no room there either.
- Once the chosen player is back, each link says how far it moved them, their own included. That's the distance from where they went to where they'd have gone had that link's player recalled both distances truly and not wished, with everyone else and the rule for waves as before. The moves needn't add up, since errors can cancel.
- The largest move is marked "Mattered most", and has a star in the picture. A tie goes to whoever went back first. Nobody is marked if every move is zero, and a player who neither slipped nor wished never is.
- On a phone, the chain's words are right under the island while a player is chosen.

### The print

- The print keeps every finished flight until you start a new sheet, and nothing else changes or removes one. The ground is stained by the latest 40.
- It's saved in your browser, at about 8 KB for a flight of 22, and all your tabs add to the same one. A reload starts a new match, without the flight that was under way.
- A saved flight that's damaged is left off the print, and a notice beside both the small print and the enlarged one says how many couldn't be read. The count, the log and the numbering go by the readable flights. A new sheet clears the damaged ones, and you can start one even if nothing else is saved.
- With 1,000 flights, the print loads in a second or two, and the enlarged one takes several more to fill in. After that, opening a flight takes about a tenth of a second, and "Save picture" holds the page for about 4 s.

### A flight's number

- A flight goes on top of the print as its ink dries, and is numbered one more than the highest there, or 1 on a blank sheet. Until then the caption, the chain's words and the wet ink's colours go by the number that it would get, so they change if the print loads, another tab finishes a flight or you start a new sheet.
- A saved flight is never renumbered, so it keeps its colours and its place.
- Tabs that finish at the same moment may share a number, if neither has yet heard of the other's flight. Both flights are kept, in the order that they finished by the device's clock.
- Play doesn't resume until the print has loaded, so the match may wait at the verdict with its ink still wet. A tab that was frozen or left, and hasn't caught up, waits there too while it reads the latest flight. If it finishes before it has heard of a new sheet, it carries on the old sheet's numbers.
- If the print fails to load altogether, a flight is numbered after the latest one alone. The browser has no note of which that is if only earlier versions of the page added to the print, so there it's numbered 1.

### Looking back

- Open a flight from its row in the enlarged print's log, or by clicking its ink. A click opens the finished flight whose ink is on top there, and chooses the player whose gap it is. Wet ink, bare paper and a drag open nothing, so a double click only zooms the print on bare paper.
- The flight opens fully rebuilt, with the places, chains and figures that it had when play resumed. The paper shows its ink alone, with a ring where each player stood and their disc where they went back.
- The slider runs from nobody back to everyone. "Replay" starts from nobody, at the island's 1× pace, and can be paused.
- Choose a player by their disc or from the list, and let them go with "Nobody chosen". Their ring is bold, in their team's colour, and a dotted line joins it to their disc once they're back. On a small screen, the paper closes in on their chain.
- "Save picture" saves the whole sheet at that step, with any chain, signed with the flight's number.
- "Earlier" and "Later" follow the print's order, however the log is sorted. They stop at the ends, and keep the chosen player if they played. "Whole print" or Escape goes back, and so does a new sheet in another tab.
- Looking back changes nothing in the print or the match. The match holds still, and afterwards goes on from that moment with its own chosen player, paused only if it was before.
- A flight that was saved before there were waves opens, replays and gives its chains and moves as it always did, with nobody waved.
- A flight that was saved before memories were kept, or whose saved memories don't lead to its ink, opens with its ink and figures and says so. It has no replay or chains, and its discs have no numbers.

## The code

    stet test --scripts # the page's tests need Chromium, and its scripts Python 3 too
    stet prove
    stet release        # writes the site to site/dist

The program is in site/src, and a file's tests are beside it.

| Where | What it has |
|-|-|
| memory/ | Remembering, rebuilding, waving, chains and blame, with their proofs. Start with compass.stet. arcs.stet and rounding.stet are only proofs. |
| island/ | The match, the scattering and the plane. island.stet runs the day's phases, and theorems.stet says what its claims add up to. airfield.stet has the runway's rule, pace.stet a turn's timing, and impression.stet a flight's saved record. |
| words/ | The captions, a chain's words, a flight's five figures, the sliders' hints and the titles. Fixed labels are in the markup. |
| paint/ | Drawing, through the port in surface.stet. canvas.stet answers that on the page, and tracing.tests in tests, where it keeps every mark. scene.stet draws the island, ink.stet the print, and spotlight.stet a chain on the island or on paper. |
| shown_chain.stet, picking.stet | Where a chain's links are shown, and what a click is meant for. |
| dry_ink.stet, layers.stet | The saved print with the id of its latest flight, and its order and numbers. |
| lookback/ | A flight that's open. open_flight.stet has its rules, state.stet its state, flight_picture.stet its picture and flight_dialog.stet its dialog. |
| session.stet, keys.stet, graphics.stet | The match's state and clock, the keys, and when to paint again after a reset. |
| app.stet, views/ | The rest of the markup. |
| testing/ | What the tests share, such as driving the page, known matches and old records. |

At the project's top, saved/ has the layout of the records that browsers hold. The scripts in test/ drive the built page in Chromium, to do what a page test can't, such as slowing its storage or resetting its graphics.

Spec functions, proofs and the tests' plain models say things a second way on purpose, so keep them apart from the code that they check.

The page uses Stet's look, icons, dialog, toasts, shortcuts, zoomable and data_table. It leaves out tree_view, since two memories often share a source, so a chain isn't a tree. It leaves out combobox, since a plain select does for 40 names. The island isn't zoomable, since it's always fitted to the window, and a click there chooses a player.
