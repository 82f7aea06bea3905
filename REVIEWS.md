# Reviews

## 2027-01-08, of a58c3fa

I found one bug, which can be reached in two ways. No proved rule broke.

**What I tried,** all on the built page in Chromium:
- 1,996 flights, with crowds from 6 to 40, the sliders at their ends and in between, and early sirens. Every saved place agreed with a model of my own. Nobody was carried off the pitch, and all 205 perfect flights were exact.
- The names, moves and marks of 452 chains against that model, and the runway's pixels as the plane came in on 60 flights.
- The ticket's cases 1 to 6, a replay, a saved picture, a phone's screen, keys, double clicks and odd values of `?match=`.
- Two tabs, a reload, a new sheet, full storage, damaged records, and prints of 1,000 and 5,000 flights.

I didn't listen to the sound.

### Bug: the newest flight can go underneath the whole print

**Input.** Save a print of 1,000 flights. Reload, and press S while the print still says "Blank until a plane has been". Let that flight finish. The chance lasts about half a second here. With the processor slowed four times, it also happened with 100 flights.

**Right answer.** It's flight 1001, and its ink dries on top. README.md says that "a visit continues the last print", and the same key pressed a second later gives flight 1001.

**What it did.** It was saved as a second "Flight 1", at the far end of the log from the latest flights. Its ink was on top while wet, and vanished under the old ink as play resumed. Clicking each of the 22 places where its players went back opened an older flight, from 940 to 1000. The record isn't lost, and there's no warning.

**The second way** needs no haste. From blank paper, pause one tab while its first plane lands. Finish five flights in another tab, and then let the first tab finish. Its flight is the latest to dry, so it should come last. The log reads 1, 1, 2, 3, 4, 5. README.md lets two tabs share the print, and doesn't say that a flight can go in behind ones that finished before it.

### For the owner to decide

1. **Should someone who's over a line at the siren be treated as they are?** README.md names this choice. It happened in 16 of 732 flights left to themselves, but it's easy to cause with newcomers. At `/?match=7`, pause at once, slide the crowd to 40 and sound the siren.
   - At the opening settings, play restarts with 14 players off the pitch, some by more than 4 m.
   - At sharpness 99 and wishing 0, a slip of centimetres decides a wave of metres. Pua is waved 4.7 m, while Salote, who sat beside Pua, stays on the verge.
   - The blame then looks absurd, though it follows its rule. Telava is "2 cm out", and Alopua's link says "Moved Telava 7.0 m".
2. **Should the page say when a saved flight can't be read?** With one of six records cut short, it showed "5 flights" and a log without flight 2, and gave no notice.
3. **Should "Save picture" show that it's working?** It froze the page for 4 s with 1,000 flights, and 15 s with 5,000, which is about a night at 10×.
