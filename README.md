# Where We Were Standing

A football match on Tuvalu's runway scatters for a plane, and then rebuilds itself from memory. Each player remembers how far they were from two things nearby, and goes back to where two compass arcs cross. Their slips and wishes are passed on to whoever relied on them, and the gaps fill with ink, building a print flight after flight. The match and its players are imagined.

    stet run --watch    # serves it at http://127.0.0.1:8080, with Node 22.15 or later
    stet test --scripts # the page's tests need Chromium, and its scripts Python 3 too
    stet prove
    stet release        # writes the site to site/dist

It's written in Stet, whose pages are experimental. It has only been tried in Chromium.

## Using it

It plays by itself. You can sound the siren early (S), pause (P), speed it up, or turn on the sound. A key acts once for each press, however long it's held.

- **Crowd** is how many play, from 6 to 40. Once the siren has gone, a change waits for play to resume.
- **Sharpness of memory** and **wishful thinking** apply to the flight that's under way, even to players who are back already. So pause during a rebuilding and slide them, and the whole match flexes. Once play resumes, that flight's ink is dry.
- **Click a player,** or pick one from the list, to see the chain of memories that placed them after the latest siren. Escape goes back to the whole match.
- **Enlarge the print** to zoom in, save it as a picture, look back at any flight or start a new sheet. It keeps every finished flight until you start a new sheet. The ground is stained by the latest 40.

The print is saved in your browser, at about 8 KB for a flight of 22, and all your tabs add to the same one. A reload starts a new match, without the flight that was under way. With 1,000 flights, the print loads in a second or two, and the enlarged one takes several more to fill in. After that, opening a flight takes about a tenth of a second. "Save picture" holds the page for about 4 s with 1,000 flights.

A saved flight that's damaged is left off the print, and a notice beside both the small print and the enlarged one says how many couldn't be read. The count, the log and the numbering go by the readable flights. A damaged one stays saved until you start a new sheet, which you can do even if nothing else is saved.

An address such as `/?match=7` starts the same match each time. If your device asks for less motion, the page starts paused.

## A flight's number

- **A flight goes on top of the print as its ink dries,** and is numbered one more than the highest there, or 1 on a blank sheet. Until then, the caption, the chain's words and the wet ink's colours go by the number that it would get. So they change if the print loads, another tab finishes a flight, or you start a new sheet.
- **Play doesn't resume until the print has loaded.** If that takes longer than the flight, the match waits at the verdict with the ink still wet. A tab that was frozen or left, and hasn't yet caught up with the others, waits there too while it reads the latest flight. If it finishes before it has heard of a new sheet, it carries on the old sheet's numbers.
- **Tabs that finish at the same moment may share a number,** if neither has yet heard of the other's flight. Both flights are kept, in the order that they finished by the device's clock.
- **A saved flight is never renumbered,** so it keeps its colours and its place, even in a print that has two of one number.

## Waving strays on

The pitch is the one that the ball keeps to, 68 m by 28 m. A player is on it if their disc's centre is, and its edge counts as on.

- **A player whom anyone's mistakes would carry off the pitch is waved on** to its nearest spot. That comes last, after the arcs and the wish. Whoever relies on them measures from the new place, and the ink and all the figures go by it. For the flight under way, waves follow the sliders.
- **They step in after any wishful step,** on the island and in a replay. The rest of their turn is quicker, so that it takes no longer.
- **Once they're back, their link says how far they were waved,** under any wish. A chain's picture draws the wave as an orange arrow, where a wish is a plain line. A short wave shows as just the arrow's head.
- **Someone who was already over a line at the siren** is waved only if mistakes would carry them further off than they stood. So with perfect memory and no wishing they still return exactly, over the line. For them a tiny slip can decide a long wave, and so a large "Moved" figure. The siren finds someone there in about one flight in thirty, and whenever newcomers are still running on.
- **A flight that was saved before there were waves** opens, replays and gives its chains and moves as it always did, with nobody waved.

## Looking back

- **Open a flight** from its row in the enlarged print's log, or by clicking its ink. That opens the finished flight whose ink is on top there, and chooses the player whose gap it is. Wet ink doesn't count, and bare paper or a drag opens nothing. So a double click only zooms the print on bare paper.
- **The paper shows that flight alone:** its ink, a ring where each player stood, and their disc where they went back. "Save picture" saves the whole sheet at that step, with any chain, signed with the flight's number.
- **"Earlier" and "Later"** follow the print's order, however the log is sorted. They stop at the ends, and keep the chosen player if they played. "Whole print" or Escape goes back, and so does a new sheet in another tab.
- **It opens fully rebuilt.** The slider runs from nobody back to everyone. "Replay" starts from nobody, at the island's 1× pace, and can be paused.
- **Choose a player** by their disc or from the list, to see their chain. "Nobody chosen" lets them go. Their ring is bold, in their team's colour, and a dotted line joins it to their disc once they're back. On a small screen, the paper closes in on the chain.
- **The match holds still** meanwhile. Afterwards it goes on from that moment, paused only if it was before, with its own chosen player.
- **A flight that was saved before memories were kept** opens with its ink and figures, and says so. It has no replay or chain, and its discs have no numbers. The same goes for one whose saved memories don't lead to its ink.

**Whose mistake?** Once the chosen player is back, here or on the island, each link says how far it moved them. That's the distance from where they went to where they'd have gone had that link's player recalled both distances truly and not wished, with everyone else as before. Their own link counts too. The largest is marked "Mattered most", and has a star in the picture. A tie goes to whoever went back first, and if all are zero, none is marked. The figures needn't add up, since errors can cancel. For the flight under way, they follow the sliders.

## Smaller rules

- A chosen chain's lines and names stay while the plane is in.
- When arcs miss, the player trusts the first distance.
- The plane needn't finish circling. It comes in the moment that the runway is clear.
- The verdict is "Exactly here" if nobody is out, and otherwise goes by the average as it's shown: "Near enough" up to "2.9 m", and "Somewhere about here" from "3.0 m" up.
- If the browser resets its graphics, the island, the print and any open flight are drawn again as soon as it allows, even while paused.
- On a phone, the chain's words are right under the island while a player is chosen.

## The rules that it keeps

The proofs cover the places and chains that the page works out. Everything that it draws or writes from them is only tested.

**The plane never lands until the runway is entirely clear.**
- Proved: from the start of its approach until it has gone, no person, ball, goal, dog or bicycle overlaps the runway, where each counts as a circle. None of them ever vanishes or shrinks to make way.
- Only tested: that everyone does get off in the end, and that the plane then comes in.
- Only tested: that each figure is drawn and fits its circle, and that the painted tarmac is that same runway.
- Only tested: that nothing but the plane is drawn on the runway while it's in, and that its wings keep between the edges wherever it passes anyone. Old ink stays on the tarmac, and so does a chosen chain's diagram with its names, though its players wait on the verge and their rings are hidden.

**With perfect memory and no wishing, everyone returns exactly.**
- Proved: once the match is rebuilt with those settings, every player's disc is exactly where the siren stopped it. The siren stops each on the nearest whole centimetre of the ground.
- Proved, whatever the settings: every player takes exactly one turn, one at a time, before play resumes. The flight under way uses the latest sharpness and wishing, and its players and their memories don't change. Each disc that's back is on the place that was worked out for it.
- Only tested: that the sliders pass on their settings, that a rebuilding does come to an end, and that the ball and the goals return too.

**A hazy memory puts a player where their two recalled arcs cross.** That isn't always possible. At the opening settings about one player in fifteen has to make do, and their link says so.

| The arcs | Where the player goes, before wishing |
|-|-|
| cross on the ground | To the crossing on the side that they remember |
| miss each other | To the point of the first arc that's nearest the second |
| have one centre, since both things ended up on one spot | To the first arc, straight along the runway |
| lead off the ground, which is 80 m by 39 m with its verges | To the nearest spot at its edge |

- Proved: the arcs go round the two remembered things, where those now stand. They lead to within 3 cm of the first arc, and of the second too if they meet, on the remembered side. If they miss, they lead to a place in line with their centres. Without a wish or a wave, the player stands on the spot of the ground that's nearest to where they lead.
- Only tested: how much haze stretches each distance, that the place after a miss is the nearest to the second arc, the direction for arcs with one centre, and when a link says "made do".

**No slip or wish carries a player off the pitch.**
- Proved, whatever the settings: once the match is rebuilt, every disc that the siren stopped on the pitch is back on it. That doesn't cover flights that were saved before there were waves.
- Someone who was already over a line at the siren may still be off the pitch at the restart. Only tested: that they end no further off than they stood, and are waved only if mistakes would take them further.

**A wave goes no further than the pitch's nearest spot, and never moves someone who's on it.**
- Proved: a player ends either where their wish left them, or on the pitch's nearest spot to that. If their wish left them on the pitch, they aren't moved.
- Only tested: the step in and its timing, the link's words, the arrow and the key.

**Selecting any player shows the true chain of memories that placed them.**
- Proved: a chain has the player, everyone they rely on at any remove, and nobody else. No slip or wish of anyone outside it can move that player. Each link's arcs, wish and wave end at the very place where that player was put. From the restart until the next siren, none of that changes.
- Only tested: finding the player under a click, and the words, figures, bold lines, arcs and names that show the chain. A link is drawn as it was remembered until its player is back, and then as it was rebuilt. A name goes below its player if another is in the way, and is left to the list if there's no room there either.

**The print builds flight after flight.**
- Proved: "New sheet" erases the print only after a yes in a dialog.
- Only tested: that nothing else changes or removes a flight, even a damaged one, that each is either on the paper or counted as unreadable once the print has loaded, and that the print outlasts a reload, a closed tab and two tabs playing at once.

**A flight never goes underneath one that finished before it.**
- Proved: the print's order has each flight once, from the lowest number to the highest. The next number is one more than the highest among the flights that it's worked out from, or 1 if there are none, and a flight with that number comes after them all. The flight under way has the latest number that it was given, and keeps it once play resumes.
- Only tested: that the number is worked out from the whole print as the ink dries, even when storage is slow, fails to load once, or is shared with other tabs. Also only tested are the order of flights that share a number, and that the paper, the log and the words go by all this.
- If the print fails to load altogether, a flight is numbered after the latest one alone. The browser has no note of which that is for a print that only earlier versions of the page added to, so there it's numbered 1.

**A flight that's opened shows the very places, chains and figures that it had when play resumed.**
- Proved: a flight's record gives back its number, players, settings, memories, slips and places, and whether it had waves. Its chains and moves are worked out from those. Even a damaged record gives no chain unless its memories lead to its players' saved places. Choosing, sliding and replaying don't change the flight that's open.
- Only tested: that the record is made as play resumes and is read back whole from the browser, its two averages, the shape and colour of its ink, that an older record is read as having no waves, which flight a row or a click opens, and the picture and the words.

**Looking back changes nothing in the print or the match.**
- Checked by the compiler: no control of an open flight can write to the saved print.
- Only tested: that the match holds still and goes on as it was, with its own chosen player, and that opening a flight leaves the print alone.

**The link marked "Mattered most" is in the true chain, and no other player moved the chosen one further.**
- Proved: that holds against every player, in the chain or out of it. A tie goes to whoever went back first. Someone is always marked unless every move is zero, as it is with perfect memory and no wishing. A player who never slips or wishes is never marked.
- Proved: a move is how far the chosen player is from where they'd have gone, had that one player recalled truly and not wished. Everyone else's slips and wishes, and the rule for waves, stay as they were.
- Only tested: that the words give those moves, that the mark and the star go on that link, and that none of it shows until the chosen player is back.

It's also proved that a wish never carries a player away from the goal, or past it. That it's the goal which they attack, and that wishing tends to leave strikers nearer to it, are only tested, as are the verdict, the pictures' return after a reset, the football, the log and the controls. The ball goes back as far out as the first player does after any wave, but never over a line.

The proofs don't rule out the page stopping with an error. Tests on generated crowds look for that. The sound is tested only for playing without an error, and nobody has listened to it.

## The code

It's all in site/src. The scripts in test/ drive the built page in Chromium, to do what a page test can't, such as slowing its storage or resetting its graphics.

| | |
|-|-|
| memory/ | Remembering, rebuilding, waving, chains and blame, with their proofs. Start with compass.stet. arcs.stet and rounding.stet are only proofs. |
| island/ | The match, the scattering and the plane. airfield.stet has the runway's rule, and island.stet runs the day. |
| paint/ | Drawing, through the port in surface.stet. canvas.stet answers it on the page, and tracing.tests in tests, where it keeps every mark. Page tests compare those marks with the real canvas's pixels. |
| commentary.stet, testimony.stet, picking.stet | The captions, a chain's words, and what a click is meant for. |
| dry_ink.stet, layers.stet | The saved print with the id of its latest flight, and its order and numbers. Its record is in island/impression.stet, and saved/ at the project's top has the layout that browsers hold. |
| viewing.stet, lookback.stet | A flight that's open, with its replay, and the page's state for it. paint/past_flight.stet draws it. |
| session.stet, keys.stet, graphics.stet, views/, app.stet | The page's state, its keys, when to paint again after a reset, and its markup. |

The page uses Stet's look, icons, dialog, toasts, shortcuts, zoomable and data_table. It leaves out tree_view, since two memories often share a source, so a chain isn't a tree. It leaves out combobox, since a plain select does for 40 names. The island isn't zoomable, since it's always fitted to the window, and a click there chooses a player.
