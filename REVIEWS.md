# Reviews

## 2027-01-09, of 543f567

A throw is (pieces, air in ml, splash in meters right of the boat, force in %). Everything was seen in the built site, in headless Chromium.

### Bugs, worst first

1. **A late click on Hurry throws away the sea that was just won.**
   - Input: in a window of 1366x650 or 1280x720, open `/?sea=7`. Throw (4, 250, 140, 34) and (4, 300, 40, 37). Throw (2, 65, -160, 91), rest the pointer on the middle of Hurry, and click once, about 0.2 s after the lanternfish eats.
   - Right: the sea and the win stay. The player meant to hurry the dive, and couldn't know when it would end. README.md has a sea replaced only when that's asked for, and already guards this win against a stray Enter.
   - Seen: "Find a new sea" has appeared where Hurry was, and takes the click. The win's card and the log go, the kept sea is overwritten, and the address loses `?sea=7`. Neither Back nor the compass leads to it, so a sea whose link wasn't copied is gone for good. At 1366x768 the two buttons share only 6 pixels, and a click on the middle is harmless.

2. **A link with a user name in it breaks the page.**
   - Input: open `http://ann:pw@HOST/?sea=7`, as one would send for a site behind a password, and click night 2 or "Find a new sea". `ann@` alone does the same, and so does the bad link `?sea=x`. The same address without `sea` works.
   - Right: the boat sails, and the address loses `sea`. The ticket says "No link, good or bad, breaks the page".
   - Seen: "Something went wrong.", and the boat stays where it is. A reload doesn't help. "Find a new sea" still overwrites the kept sea, with one that was never shown.

3. **A moment in a very low window freezes the game until a reload.**
   - Input: open `/`, resize the window to 800x130, and then back to 1366x768. Throw a pod. 800x120 does the same, and 800x150 doesn't.
   - Right: the game goes on once the window has room again.
   - Seen: "Something went wrong.", and the sea stays a smear. The pod is spent, but hasn't left the surface 30 s later. Sailing to another night doesn't help, and a reload loses the attempt and the log.

4. **The empty log's sentence is out of sight** (only cosmetic).
   - Input: open `/` at 1366x768.
   - Right: the log says "Each dive is logged here once it's over."
   - Seen: a blank box with a scroll bar and a cut-off icon. The sentence is below the box's edge, until the box is scrolled.

### For the owner to decide

README.md allows each of these, but they could hurt a player.

- **A link replaces the kept sea without asking.** Find a sea, then open a friend's `/?sea=7`: the compass now goes to sea 7, and yours is lost unless you copied its link. Just reloading an old tab that still has `?sea=7` does the same to a sea that another tab has found since.
- **The ballast warning can tell a player to give up a night that can be won.** On night 7, waste (3, 400, 0, 10). It says "The skipper would need 9 pieces to feed everyone, and you have 8." Yet (2, 60, 60, 45), (2, 0, -200, 100) and (3, 0, -200, 100) win.
- **A nearly balanced pod never gets to its gold line.** On night 2, (3, 0, 200, 30) says "Settles at 539 m.", and dissolves at 627 m.

### Tried, and found right

- 200 throws over the eight nights, many at the sliders' ends, against a separate model that finds hints by brute force. Every forecast, ending, depth, hint and count of stores agreed, and the log kept its latest 12.
- 25 new seas, each opened from its link in a browser with other storage, and won by following the skipper.
- 16 odd queries, Back and Forward, and copying during a dive, twice over, on plain HTTP and with the clipboard really refused.
- Two tabs that each win a night, a worse win after a better one, and storage that's damaged, full or blocked.
- Double clicks and double taps on the closing card, the log and "Start over" in seven sizes of window. None threw a pod or cost a star, though the second press can move a slider that has come under it.
- Drags that leave the water, the keys, and 1,350 random steps.

Sound, and browsers other than Chromium, weren't tried.

## 2027-01-09, a second look, of 6bb6e84

The code is the same as above. This review looked at touch, sound, small windows and long sessions. Everything was seen in the built site, in headless Chromium, and a phone means its emulation of one, with touch.

### Bugs, worst first

1. **Pinching the sea to zoom throws a pod, which can cost a star.**
   - Input: on a phone of 390x800, go to night 2. Put two fingers on the middle of the water, spread them, and lift them.
   - Right: the stores stay as they were, whether or not the page zooms. A pinch isn't a throw, and it's the natural way to get a closer look at a ring that's under 30 pixels high. The same pinch does zoom once the night is over.
   - Seen: nothing zooms. The aim jumps to one of the fingers, and the pod is thrown, which leaves 2 pods and 7 pieces. Winning with (3, 100, 160, 25) then says "1 pod was wasted.", and saves two stars.

2. **On a small phone that's on its side, scrolling down to the deck throws the pods away.**
   - Input: on a phone of 568x280, go to night 2. Swipe up on the briefing until the sea all but fills the screen. Go on swiping up, from 250 pixels down to 130, and let each dive end.
   - Right: the player can get to the deck without spending a pod. Upright, or from 640 pixels wide, there's plenty of page outside the sea to scroll by.
   - Seen: the sea is 304 pixels high, so there's next to nothing else to touch. Each swipe throws a pod, and the page doesn't move. The report is below the screen, too. The third swipe ends in "Out of pods".

3. **In a low laptop window, picking a row leaves the time slider out of sight.**
   - Input: in a window of 1280x551, go to night 2, throw (2, 80, 0, 30), and pick its row.
   - Right: README.md says that picking a row "brings the sea, the time slider and the readings into sight together".
   - Seen: the page scrolls up to the sea, and the slider is at 565 to 589 pixels, below the window's edge. So are "Back to the deck" and "Load this again", until the page is scrolled back. At 1280x600 the slider just fits.

4. **On a phone, a line's label is printed over a layer's density** (only cosmetic).
   - Input: at 844x390 or 390x800, go to night 5, and load 2 pieces and 45 ml.
   - Right: both labels can be read, as at 1366x768.
   - Seen: "settles at 347 m" lies on "1,085 g/L" and the arrowheads of that layer's current. At 844x390, 10 of 81 loads that were tried on night 5 did this, and a few did on nights 3, 7 and 8.

### For the owner to decide

- **On a phone, the skipper takes a star without warning.** His price is only in a tooltip, which neither a tap nor a long press showed, and the help says "Feed every guest without wasting a pod for three stars." Tap "Ask the skipper" on night 1, and throw: two stars are saved. The price is first named once it's paid, and starting over doesn't return it.
- **An upward swipe on the water throws, on any phone.** At 390x664 the sea is half the screen, and the throw button is below the screen's edge. A swipe of 150 pixels toward it, from the deep water, throws at 100%. It's a drag like any other, but it's also how one scrolls.
- **The skipper can load a pod that the forecast condemns.** On `/?sea=98` his first says "Too light: it will float back up.", and on `/?sea=1737` his second says "Too heavy: it will never stop sinking." Both feed their guests, but a player who has just paid a star may well change them. Of seas 0 to 4,999, he has 80 such plans.
- **A gold line can run through a ring where no throw will stop.** On night 4, 3 pieces and 45 ml say "Settles at 597 m.", within the anglerfish's ring. Even at 10%, the pod goes on past the red line. README.md does say that not all pods get to their resting depth.

### Tried, and found right

- Sound, measured at the output of the browser's real audio, with autoplay forbidden. A key or a finger's drag wakes it, and looking back is silent. Turning it off cuts a chime short and lasts through a reload, and another tab can turn it on again. The game also plays with no audio at all.
- Every throw that the sliders allow on the eight nights, 14.5 million, in a separate model, to look for odd endings. What the briefings of nights 3, 6 and 8 say about resting depths is true. In that model, the skipper's plans feed their guests in seas 0 to 4,999.
- 61 seas won in a row in one tab, after which the heap had gone from 3.4 to 4.7 MB. A frame clock that's up to a year old, and a processor slowed six times, where no frame took 0.2 s.
- Holding Enter on the throw button, a capital T, a win behind the help, a row that drops off the log while it has the focus, printing, and Back to a page that slept through another tab's win.
- Forced colors, a 24-pixel default font, and a dozen more windows from 280 pixels wide, none of which scrolled sideways.

Two quibbles: pressing ? in the middle of a drag and then letting go throws from behind the help, and pressing R before any throw leaves the skipper's message up.

Real phones, screen readers and other browsers weren't tried, and nobody listened to the sound.
