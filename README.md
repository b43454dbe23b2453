# Supper for the Oarfish

A game in a web page. Deep animals will only feed at their own depths, and your research boat has a few pods of food to send down through a sea that grows denser in layers. There are eight nights, which end with the oarfish, and then open water, which makes up a new sea each time.

It's written in Stet, whose pages are experimental. It has only been tried in Chromium.

    stet run --watch        # serves it at http://127.0.0.1:8080, and needs Node 22.15 or later
    stet prove --thorough
    stet test --thorough    # the page's tests need Chromium
    stet release            # writes the site to site/dist

## How to play

1. **Load a pod** with ballast and air. A gold line shows where it will settle, and a red line its point of no return, where its air is squeezed too small for any deeper water to hold it up.
2. **Throw it,** by dragging in the water or with the sliders. It overshoots, rebounds and drifts, and the trace beside the sea draws its depth.
3. **Keep it in an animal's ring** until the ring fills. A Humboldt squid steals pods, and is never full.

A night is worth three stars, less one for each wasted pod and one for asking the skipper, and never fewer than one if you win. The browser keeps your best stars, but not a night that's in progress. T throws, H hurries, R starts over and ? opens the help.

## The rules that it keeps

These are proved, for every sea, pod and throw:

- **Weight and squeezed volume decide.** At each tick, drag aside, a pod gains speed downward just when it outweighs the water that it displaces at that depth, and upward just when it's lighter. Air shrinks by Boyle's law, and deeper water is never lighter. More ballast always gives less lift, and more air never does.
- **Too deep is forever.** A pod that reaches its point of no return never rises again, and the dive records the first tick at which it got there. Every pod that ends as sunk has such a tick.
- **The forecast is exact.** The point of no return is the first depth from which the pod sinks all the way down. The resting depths are just those where it stops being heavier than the water.
- **Ballast comes in whole pieces from a limited stock.** Every piece and every pod is either aboard or was thrown. A throw is refused just when there's no pod or too little ballast for it, it's out of range, a pod is still in the water or every guest is fed. A refused throw changes nothing.
- **A pod feeds only the first animal that it stays beside for long enough.** The stay is unbroken, and within 40 m of the animal's depth and 90 m of its place. If any animal that is still hungry gets such a stay, the pod is eaten then. The guest that ate it stops waiting, and no other animal does.
- **A worse result never replaces a better one** in the logbook.

The skipper's advice is checked each time it's asked for, by trying it.

These are only tested:

- The sums for density and displaced water, and how the ticks add up to a dive: the overshoot, the rebound, the settling and the drift. A dive's first second is also compared with a plain model in floating point.
- The ring's exact shape, which is an ellipse, that a tie goes to the animal that's listed first, and that a thief is never full.
- That each night can be won without waste, as can the seas of open water that the tests draw.
- What the page says and draws, and its controls: the readings, the reports, the lines, the rings, the trace and its cross, dragging, the keys and saving.

Which sounds are due is tested, but not how they sound.

## Choices that the brief left open

- The physics is exaggerated so that it can be played. Layers differ far more than a real sea's, air is halved at 300 m and not at 10, and a dive takes seconds.
- One pod is in the water at a time. It's lost if it comes back to the surface, drifts out of sight, sinks to the seabed or goes uneaten for 25 seconds. A pod that hits the seabed and still has lift comes back up.
- A pod that's past recovery can still feed an animal, if it sinks by slowly enough.
- A pod has to stay for 1.5 seconds beside a gulper eel or a Humboldt squid, 2 beside a lanternfish or an anglerfish, 2.5 beside a hatchetfish, a barreleye or the oarfish, and 3 beside a vampire squid.
- A guest that has eaten ignores later pods.
- Every night is open from the start.

## The code

It's all in site/src. rules/ has the physics, the feeding, the stock and the nights, with their claims, and knows nothing of the page. A dive is worked out in whole numbers at the throw, and the page plays it back. game.stet has the state, paint/ draws on the canvases, and app.stet puts the views together.

The page uses Stet's look, icons, dialog, shortcuts, toasts and tooltips. It leaves out the tabs widget for picking a night, because tabs select as the arrow keys pass over them, which would abandon the night in progress.
