# Supper for the Oarfish

A game in a web page. Deep animals will only feed at their own depths, and your research boat has a few pods of food to send down through a sea that grows denser in layers. There are eight nights, which end with the oarfish, and then open water, which makes up a new sea each time.

It's written in Stet, whose pages are experimental. It has only been tried in Chromium.

    stet run --watch        # serves it at http://127.0.0.1:8080, and needs Node 22.15 or later
    stet prove --thorough
    stet test --thorough    # the page's tests need Chromium
    stet release            # writes the site to site/dist

## Open questions

The brief doesn't settle these.

- **Should a night in progress be kept?** A reload or a click on another night ends it without asking. In open water that loses the sea for good, and so does a click on the compass. The page could save the attempt, or ask first.
- **Should the skipper charge when the attempt can't be won?** Advice costs a star even with too few pods left, and the price lasts through starting over, until you sail elsewhere. It's only charged once, though the page names it at each asking. It could be waived, or cleared by starting over.
- **Should a night end as soon as it can't be won?** It goes on until the pods run out, with a warning if there are too few, but none if there's too little ballast.
- **Should a guest that has eaten take later pods?** It ignores them, so "the first animal" means the first that's hungry. If it took them, the order of feeding would matter, and some nights would need new plans.

## How to play

1. **Load a pod** with ballast and air. A gold line shows where it will settle, and a red line its point of no return, where its air is squeezed too small for any deeper water to hold it up.
2. **Throw it,** by dragging in the water or with the sliders. It overshoots, rebounds and drifts, and the trace beside the sea draws its depth.
3. **Keep it in an animal's ring** until the ring fills. A Humboldt squid steals pods, and is never full.

A night is worth three stars, less one for each wasted pod and one for asking the skipper, and never fewer than one if you win. The browser keeps your best stars, but not a night that's in progress. T throws, H hurries, R starts over and ? opens the help.

## The rules that it keeps

These are proved, for every sea, pod and throw:

- **Weight and squeezed volume decide.** At each tick, drag aside, a pod gains speed downward just when it outweighs the water that it displaces at that depth, and upward just when it's lighter. It weighs 950 g, and 80 g more for each piece of ballast, and displaces a liter plus its air. Air shrinks by Boyle's law. A layer reaches its own density evenly over its first 80 m, and deeper water is never lighter. More ballast always gives less lift, and more air never does.
- **A dive is made of those ticks.** It starts at the splash, and each step is one tick of that pod in that sea. At each, the pod picks up a twentieth of what it lacks of its layer's current, and moves by its speed, to within a millimeter. The seabed never holds a pod that has lift.
- **An uneaten pod is lost at the first tick** at which it's back at the surface, on the seabed and heavier than the water there, or out of sight, and in that order if two apply. If none has happened after 25 seconds, it dissolves then.
- **Too deep is forever.** A pod that reaches its point of no return never rises again, and the dive records the first tick at which it got there. Every pod that ends as sunk has such a tick.
- **The forecast is exact.** The point of no return is the first depth from which the pod sinks all the way down. The resting depths are just those where it stops being heavier than the water, and the forecast's sentence names them all. No sea in open water has a layer that weighs exactly what a pod without air does, which would let it stop anywhere.
- **Ballast comes in whole pieces from a limited stock.** Every piece and every pod is either aboard or was thrown. A throw is refused just when there's no pod or too little ballast for it, it's out of range, a pod is still in the water or every guest is fed. A refused throw changes nothing.
- **A pod feeds only the first animal that it stays beside for long enough.** The stay is unbroken, and inside an ellipse that reaches 90 m to each side and 40 m up and down, in whole meters. If any animal that is still hungry gets such a stay, the pod is eaten then, and a tie goes to the one that's listed first. The guest that ate it stops waiting, and no other animal does. A thief is never full.
- **The skipper's advice works.** It's a throw that can be made now, and feeds a guest who is waiting. There's none just when none of the night's written plans would, though some other throw might.
- **The rings agree with the meal.** The share of a ring to fill grows evenly over that animal's own wait. None is full before a dive's last tick, and the diner's is full then. A lost pod's longest stay beside any waiting animal is shorter than that animal's wait.
- **The dive to show is the one under way,** or else the last of this attempt to land. The dives that are kept for the trace are at most four, and end with this attempt's latest. Starting over keeps them, apart from one that's still under way.
- **No dive runs off the trace.** Each tick that's drawn is within the time axis. Turning it into pixels is only tested.
- **Stars are only saved for a night that was won, and for that night,** once each of its guests has eaten in one attempt. They're three, less the wasted pods and the skipper's price, and at least one. None are saved for open water. Recording them changes no other night, and never replaces a better result.
- **No sound is started while the sound is off.**

The proofs about dives cover the calls that return, so they don't rule out a panic. Those about saving and sound rest on Stet's experimental model of a page. Apart from the time axis, no proof says what a view or a canvas shows.

This is checked as the game runs: a sea in open water is only used if each guest's plan feeds it.

These are only tested:

- How large the push and the drag are, and so the overshoot, the rebound, and that a pod does settle where the forecast says. Whole dives in generated seas are compared, down and across, with a plain model in floating point that's told which meter the pod is in. A dive's first second is also compared with one that isn't.
- How long each species waits, and that a second has 60 ticks.
- That each night can be won without waste, as can the seas of open water that the tests draw, and that none of the eight nights balances a pod all through a layer.
- That the page plays a dive at the right pace, and lands it just at its last tick, which is checked after every event of every page test.
- That each sound's notes reach the speaker, and that turning the sound off, in any tab, cuts short what's playing.
- That a drag only lasts while its pod can be thrown, and that starting over puts no ballast back on a pod but what the last one had. These are also checked after every event.
- That a win does get saved, and is added to what's there, even with two tabs open. The proof only rules out saving at other times.
- What the page says and draws, and its controls: the readings, the reports, the lines, the rings, the trace with its cross and its earlier dives, dragging and the keys. The drawings are sampled at a few pixels, so a canvas's words can't be read back. The labels of the lines, the cross and the time axis are tested before they're drawn.

The few lines that have the browser play a note aren't tested, and nor is how it sounds. Nor is the wording of the canvases' other labels: the layers' densities, the animals' depths, the aim and the depth axis.

## Choices that the brief left open

- The physics is exaggerated so that it can be played. Layers differ far more than a real sea's, air is halved at 300 m and not at 10, and a dive takes seconds.
- One pod is in the water at a time. It's lost if it comes back to the surface, drifts out of sight, sinks to the seabed or goes uneaten for 25 seconds. A pod that hits the seabed and still has lift comes back up.
- A pod that's past recovery can still feed an animal, if it sinks by slowly enough.
- A pod has to stay for 1.5 seconds beside a gulper eel or a Humboldt squid, 2 beside a lanternfish or an anglerfish, 2.5 beside a hatchetfish, a barreleye or the oarfish, and 3 beside a vampire squid.
- A pod that's very nearly balanced moves so slowly that it can dissolve well short of its gold line.
- A pod gets no more ballast than is left. Starting over keeps the aim and the load that was last thrown, unless you've changed them since.
- A drag ends if a key throws its pod, or the boat sails.
- The trace keeps the last four dives at a place. Its time axis stretches to fit the longest, but counts a dive that's under way only as far as it has got.
- Every night is open from the start.

## The code

It's all in site/src. rules/ has the physics, the feeding, the stock and the nights, with their claims, and knows nothing of the page. A dive is worked out in whole numbers at the throw, and the page plays it back. The parts of the state that have to agree are one record, in rules/station.stet. game.stet holds that, with the load, the aim and the clock. paint/ draws on the canvases, speaker.stet has the browser play notes, and app.stet puts the views together.

The page uses Stet's look, icons, dialog, shortcuts, toasts and tooltips. It leaves out the tabs widget for picking a night, because tabs select as the arrow keys pass over them, which would abandon the night in progress.
