# Reviews

## 2027-01-08, of a58c3fa

I found one bug, which can be reached in two ways. No proved rule broke.

**What I tried,** all on the built page in Chromium:
- 1,996 flights, with crowds from 6 to 40, the sliders at their ends and in between, and early sirens. Every saved place agreed with a model of my own. Nobody was carried off the pitch, and all 205 perfect flights were exact.
- The names, moves and marks of 452 chains against that model, and the runway's pixels as the plane came in on 60 flights.
- The ticket's cases 1 to 6, a replay, a saved picture, a phone's screen, keys, double clicks and odd values of `?match=`.
- Two tabs, a reload, a new sheet, full storage, damaged records, and prints of 1,000 and 5,000 flights.

I didn't listen to the sound.

### Bug: the newest flight can go underneath the whole print

**Input.** Save a print of 1,000 flights. Reload, and press S while the print still says "Blank until a plane has been". Let that flight finish. The chance lasts about half a second here. With the processor slowed four times, it also happened with 100 flights.

**Right answer.** It's flight 1001, and its ink dries on top. README.md says that "a visit continues the last print", and the same key pressed a second later gives flight 1001.

**What it did.** It was saved as a second "Flight 1", at the far end of the log from the latest flights. Its ink was on top while wet, and vanished under the old ink as play resumed. Clicking each of the 22 places where its players went back opened an older flight, from 940 to 1000. The record isn't lost, and there's no warning.

**The second way** needs no haste. From blank paper, pause one tab while its first plane lands. Finish five flights in another tab, and then let the first tab finish. Its flight is the latest to dry, so it should come last. The log reads 1, 1, 2, 3, 4, 5. README.md lets two tabs share the print, and doesn't say that a flight can go in behind ones that finished before it.

### For the owner to decide

1. **Should someone who's over a line at the siren be treated as they are?** README.md names this choice. It happened in 16 of 732 flights left to themselves, but it's easy to cause with newcomers. At `/?match=7`, pause at once, slide the crowd to 40 and sound the siren.
   - At the opening settings, play restarts with 14 players off the pitch, some by more than 4 m.
   - At sharpness 99 and wishing 0, a slip of centimetres decides a wave of metres. Pua is waved 4.7 m, while Salote, who sat beside Pua, stays on the verge.
   - The blame then looks absurd, though it follows its rule. Telava is "2 cm out", and Alopua's link says "Moved Telava 7.0 m".
2. **Should the page say when a saved flight can't be read?** With one of six records cut short, it showed "5 flights" and a log without flight 2, and gave no notice.
3. **Should "Save picture" show that it's working?** It froze the page for 4 s with 1,000 flights, and 15 s with 5,000, which is about a night at 10×.

## 2027-01-08, second review, of 2edd3dd

I looked where the review above didn't, and found one small bug, which loses no data. The code hasn't changed since that review, so its bug and questions still stand.

**What I tried,** all in Chromium on the release build:
- Prints made by real builds from before memories and before waves, with those old tabs still open. All 44 chains of the two flights with memories read just as the old build gave them.
- Leaving and coming Back, a frozen tab, storage that's blocked or cleared mid-match, and a new sheet over 10,000 flights, which took a second.
- 200 clicks and taps on seven flights' ink, at zooms from 1 to 8, against a model of my own. Each opened the right flight and player, or nothing on bare paper. Taps on a phone's island chose each of its 22 players.
- A log of 600 flights, sorted, scrolled and walked by keyboard, and one of 300 on a phone. Double clicks on rows and ink changed nothing in the flight that they opened.
- A phone on its side, a 320-pixel one, a tablet, a very short and a very wide window, all in dark mode.
- A chain of 20 links, a replay of 40 players against the clock, and 45 openings of a flight for leaks.
- Five minutes of random clicks, keys and resizing in two tabs at once, with no error.
- The tones that one flight asks for: a siren, the right note for each of its 22 gaps, and a whistle. I didn't listen to them.

### Bug: the island and the print vanish when the browser resets its graphics

**Input.** Open `/?match=11` with five saved flights, in a Chromium that draws canvases on the GPU, and let its GPU process restart. A driver's reset can do that to a visitor. I forced it with DevTools' `Browser.crashGpuProcess`, on a software GPU (`--use-angle=swiftshader --ignore-gpu-blocklist --enable-gpu-rasterization`), so I can't say how often it happens in use.

**Right answer.** The island and the print are drawn again once the browser gives the canvases back, as the players are. SPEC.md has the match on a runway among stripes of land, and README.md has each flight on the paper.

**What it did.** The runway, verges, houses and landmarks went, and the match carried on over plain ocean blue. The print was an empty box headed "5 flights", with no notice.
- Left playing at 1×, the print came back after about half a minute. The island came back after about a minute, when that flight finished.
- Paused, both were still blank after 65 s. All five records were intact, and a reload brought the pictures back.

### For the owner to decide

1. **Should a new sheet begin at flight 1?** Start one over three flights, and the sheet's only flight is "Flight 4". Reload straight after starting it, and that flight is "Flight 1". README.md gives neither rule.
2. **Should a phone show the island with the sliders while a player is chosen?** The page says to slide them and watch the errors spread, but the chain's words go in between, as the ticket on looking back asked. At `/?match=15` with Malia chosen, on a 390 by 760 screen, the first slider is about 920 pixels below the island.
3. **Should the verdict go by the figure that's shown?** It follows its rule, but can read "Near enough" above "players are 3.0 m out", since the figure is rounded up.
4. **Should holding P pause just once?** Each repeat of the key flips between pause and play, so a long press ends on either.
