# Reviews

## 2027-01-09, of 543f567

A throw is (pieces, air in ml, splash in meters right of the boat, force in %). Everything was seen in the built site, in headless Chromium.

### Bugs, worst first

1. **A late click on Hurry throws away the sea that was just won.**
   - Input: in a window of 1366x650 or 1280x720, open `/?sea=7`. Throw (4, 250, 140, 34) and (4, 300, 40, 37). Throw (2, 65, -160, 91), rest the pointer on the middle of Hurry, and click once, about 0.2 s after the lanternfish eats.
   - Right: the sea and the win stay. The player meant to hurry the dive, and couldn't know when it would end. README.md has a sea replaced only when that's asked for, and already guards this win against a stray Enter.
   - Seen: "Find a new sea" has appeared where Hurry was, and takes the click. The win's card and the log go, the kept sea is overwritten, and the address loses `?sea=7`. Neither Back nor the compass leads to it, so a sea whose link wasn't copied is gone for good. At 1366x768 the two buttons share only 6 pixels, and a click on the middle is harmless.

2. **A link with a user name in it breaks the page.**
   - Input: open `http://ann:pw@HOST/?sea=7`, as one would send for a site behind a password, and click night 2 or "Find a new sea". `ann@` alone does the same, and so does the bad link `?sea=x`. The same address without `sea` works.
   - Right: the boat sails, and the address loses `sea`. The ticket says "No link, good or bad, breaks the page".
   - Seen: "Something went wrong.", and the boat stays where it is. A reload doesn't help. "Find a new sea" still overwrites the kept sea, with one that was never shown.

3. **A moment in a very low window freezes the game until a reload.**
   - Input: open `/`, resize the window to 800x130, and then back to 1366x768. Throw a pod. 800x120 does the same, and 800x150 doesn't.
   - Right: the game goes on once the window has room again.
   - Seen: "Something went wrong.", and the sea stays a smear. The pod is spent, but hasn't left the surface 30 s later. Sailing to another night doesn't help, and a reload loses the attempt and the log.

4. **The empty log's sentence is out of sight** (only cosmetic).
   - Input: open `/` at 1366x768.
   - Right: the log says "Each dive is logged here once it's over."
   - Seen: a blank box with a scroll bar and a cut-off icon. The sentence is below the box's edge, until the box is scrolled.

### For the owner to decide

README.md allows each of these, but they could hurt a player.

- **A link replaces the kept sea without asking.** Find a sea, then open a friend's `/?sea=7`: the compass now goes to sea 7, and yours is lost unless you copied its link. Just reloading an old tab that still has `?sea=7` does the same to a sea that another tab has found since.
- **The ballast warning can tell a player to give up a night that can be won.** On night 7, waste (3, 400, 0, 10). It says "The skipper would need 9 pieces to feed everyone, and you have 8." Yet (2, 60, 60, 45), (2, 0, -200, 100) and (3, 0, -200, 100) win.
- **A nearly balanced pod never gets to its gold line.** On night 2, (3, 0, 200, 30) says "Settles at 539 m.", and dissolves at 627 m.

### Tried, and found right

- 200 throws over the eight nights, many at the sliders' ends, against a separate model that finds hints by brute force. Every forecast, ending, depth, hint and count of stores agreed, and the log kept its latest 12.
- 25 new seas, each opened from its link in a browser with other storage, and won by following the skipper.
- 16 odd queries, Back and Forward, and copying during a dive, twice over, on plain HTTP and with the clipboard really refused.
- Two tabs that each win a night, a worse win after a better one, and storage that's damaged, full or blocked.
- Double clicks and double taps on the closing card, the log and "Start over" in seven sizes of window. None threw a pod or cost a star, though the second press can move a slider that has come under it.
- Drags that leave the water, the keys, and 1,350 random steps.

Sound, and browsers other than Chromium, weren't tried.
