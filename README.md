# Where We Were Standing

A football match on Tuvalu's runway scatters for a plane, and then rebuilds itself from memory. Each player remembers how far they were from two things nearby, and goes back to where two compass arcs cross. Their slips and wishes are passed on to whoever relied on them, and the gaps fill with ink, building a print flight after flight. The match and its players are imagined.

    stet run --watch    # serves it at http://127.0.0.1:8080, with Node 22.15 or later
    stet test           # the page's tests need Chromium
    stet prove
    stet release        # writes the site to site/dist

It's written in Stet, whose pages are experimental. It has only been tried in Chromium.

## Using it

It plays by itself. You can sound the siren early (S), pause (P), speed it up, or turn on the sound.

- **Crowd** is how many play, from 6 to 40. Once the siren has gone, a change waits for play to resume.
- **Sharpness of memory** and **wishful thinking** apply to the flight that's under way, even to players who are back already. So pause during a rebuilding and slide them, and the whole match flexes. Once play resumes, that flight's ink is dry.
- **Click a player,** or pick one from the list, to see the chain of memories that placed them after the latest siren. Escape goes back to the whole match.
- **Enlarge the print** to zoom in, save it as a picture, read each flight's figures or start a new sheet. It keeps the latest 40 finished flights, and a reload clears it.

An address such as `/?match=7` starts the same match each time. If your device asks for less motion, the page starts paused.

## The rules that it keeps

**The plane never lands until the runway is entirely clear.**
- Proved: from the start of its approach until it has gone, no person, ball, goal, dog or bicycle overlaps the runway, where each counts as a circle. The plane is refused only if one does.
- Only tested: that everyone does get off in the end, and that the picture shows the players and the plane where they are. That each drawing fits its circle was checked by eye.

**With perfect memory and no wishing, everyone returns exactly.**
- Proved: for any crowd standing anywhere on the ground, the places that are worked out from the memories are the places where they stood. Places are whole centimetres, so nothing is rounded, and the code that works them out isn't told where anyone was.
- Only tested: that the discs stop on whole centimetres at the siren, and run back to the places that were worked out, and that the ball and the goals return too.

**Selecting any player shows the true chain of memories that placed them.**
- Proved: a chain has the player, everyone they rely on at any remove, and nobody else. No slip or wish of anyone outside it can move that player. The working that's given for each link ends at the very place where that player was put.
- Only tested: finding the player under a click, and the words, figures and arcs that show the chain.

It's also proved that a wish never carries a player away from the goal, or past it. That wishing tends to leave strikers nearer the goal is only tested, as are the football, the print, the log and the controls. The proofs say nothing of a call that panics, so tests on generated crowds look for that. The sound is tested only for playing without an error, and nobody has listened to it.

## The code

It's all in site/src.

| | |
|-|-|
| memory/ | Remembering, rebuilding and chains, with their proofs. Start with compass.stet. |
| island/ | The match, the scattering and the plane. airfield.stet has the runway's rule, and island.stet runs the day. |
| paint/ | Drawing on the canvases. |
| commentary.stet, testimony.stet, picking.stet | The captions, a chain's words, and what a click is meant for. |
| session.stet, keys.stet, views/, app.stet | The page's state, its keys and its markup. |

The page uses Stet's look, icons, dialog, toasts, shortcuts, zoomable and data_table. It leaves out tree_view, since two memories often share a source, so a chain isn't a tree. It leaves out combobox, since a plain select does for 40 names. The island isn't zoomable, since it's always fitted to the window, and a click there chooses a player.
