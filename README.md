# Supper for the Oarfish

A game in a web page. Deep animals will only feed at their own depths, and your research boat has a few pods of food to send down through a sea that grows denser in layers. There are eight nights, which end with the oarfish, and then open water, where the seas are made up.

It's written in Stet, whose pages are experimental. It has only been tried in Chromium.

    stet run --watch        # serves it at http://127.0.0.1:8080, and needs Node 22.15 or later
    stet prove --thorough
    stet test --thorough    # the page's tests need Chromium
    stet release            # writes the site to site/dist

## How to play

1. **Load a pod** with ballast and air. A gold line shows where it will settle, and a red line its point of no return, where its air is squeezed too small for any deeper water to hold it up.
2. **Throw it,** by dragging in the water with a mouse, by dragging the arrow's handle with a finger, or with the sliders. It overshoots, rebounds and drifts, and the trace beside the sea draws its depth.
3. **Keep it in an animal's ring** until the ring fills. A Humboldt squid steals pods, and is never full.

A guest that has eaten ignores pods, and a night ends only when it's won or out of pods. It's worth three stars, less one for each wasted pod and one for asking the skipper, and never fewer than one if you win. The browser keeps your best stars, but not an attempt, and the page opens on the first night that you haven't won. T throws, H hurries, R starts over and ? opens the help.

For one second after a night ends, a click or a tap on its closing card does nothing, and doesn't move the focus. That goes for a press that begins in that second and ends later, too. Keys work at once.

### On a touch screen

A finger drags and throws only from the round handle at the tip of the aim's arrow. Anywhere else on the sea, a tap aims, and fingers scroll and zoom the page without changing the aim or ending looking back, which has no handle. A second finger, anywhere on the page, ends a drag without a throw and leaves the aim where it had got to. A mouse drags from anywhere in the water.

**The limit of this rule:** the page goes by where a finger lands, and can't tell what was meant. A lone swipe that begins on the handle is a drag, and throws if it ends in the water, even if it was meant to scroll. A touch that only stops a gliding page may count as a tap, which moves the aim but spends nothing.

### Hints

The report of a pod that's lost or stolen ends with the first of these that applies:

1. Splash further left or right, if this load and force would have fed a guest from another splash. It points to the nearest, and left in a tie.
2. Throw softer or harder, if this load would have fed one at another force, from any splash. It points to the nearest, and softer in a tie.
3. No throw of this load would have fed a guest.

Only the sliders' throws count, and only the guests who were hungry at that throw. Thieves steal as ever, and what's left aboard makes no difference. A hint is free, and never shows before its dive ends.

### The log, and looking back

The log lists the latest 12 finished dives at this place, newest first, numbered in the order thrown. Starting over keeps it, and sailing elsewhere or reloading empties it. A dive that's under way or was taken back has no row and uses no number.

Whenever no pod is in the water, you can pick a row. The pictures then show that dive alone, with its own lines, report and hint, and the animals as they were. A time slider starts at its end, and moves by single ticks, silently. Looking back changes nothing aboard. It ends with Escape, "Back to the deck", setting a load or an aim, throwing, starting over or sailing.

While a pod can be thrown, "Load this again" puts that dive's load and aim on deck, and ends looking back. If too little ballast is left, it says so and changes nothing.

### The skipper

He has a written plan for each guest. He advises just when a pod can be thrown, there's a pod for each hungry guest, and there's ballast for all of those guests' plans. He then loads and aims the first hungry guest's. Otherwise he changes and charges nothing, and says what's short. His price is paid once, and lasts through starting over, until you sail elsewhere. Until it's paid, his button says that he costs a star.

Between dives, the page warns if there are too few pods, or else if there's too little ballast for his plans. **That warning counts only his plans.** Lighter pods may still win, so you can go on throwing, and nothing tells you whether they will.

### Open water

The browser keeps the latest sea that any tab made. The compass and night 8's closing button go to it, and make one only if none is kept or it can't be read. In open water the compass does nothing, except during a visit. Only "Find a new sea" replaces a kept sea that can be read. That button is offered in open water whether or not the sea is won, and winning doesn't give it the focus. Another tab's new sea never disturbs an attempt.

### Links to a sea

Open water always offers "Copy a link to this sea", and the eight nights never do. It copies the page's whole address, with `?sea=` and the number of the sea that this tab is in as its only query, and says "Link copied." If the browser won't copy, the link is shown to copy by hand. Copying disturbs nothing.

Opening or reloading a link starts that sea afresh, with full stores and an empty log. Its sea is kept only if no readable one is. If a different one is kept as the link opens, you're visiting: the compass takes you to the kept sea, afresh, and "Find a new sea" replaces the kept sea as ever. Sailing anywhere else, or finding a new sea, ends a visit and takes `sea` out of the address, with no step added for Back.

A sea's number is one to nine plain digits, and may begin with zeros. With anything else as `sea`, the page opens as usual, and says "That link doesn't name a sea." until you throw or sail. The rest of the query is ignored. No link changes any stars.

## The rules that it keeps

These are proved, for every sea, pod and throw. What the proofs leave out comes after them.

### Dives and meals

- **Weight and squeezed volume decide.** A dive goes in small steps of time, called ticks. At each, drag aside, a pod gains speed downward just when it outweighs the water that it displaces at that depth, and upward just when it's lighter. It weighs 950 g, and 80 g more for each piece of ballast, and displaces a liter plus its air. Air shrinks by Boyle's law. A layer reaches its own density evenly over its first 80 m, and deeper water is never lighter. More ballast always gives less lift, and more air never gives less.
- **A dive is made of those ticks.** It starts at the splash, and each step is one tick of that pod in that sea. At each, the pod picks up a twentieth of what it lacks of its layer's current, and moves by its speed, to within a millimeter. The seabed never holds a pod that has lift.
- **An uneaten pod is lost at the first tick** at which it's back at the surface, on the seabed and heavier than the water there, or out of sight, and in that order if two apply. If none has happened after 25 seconds, it dissolves then.
- **Too deep is forever.** A pod that reaches its point of no return never rises again, and the dive records the first tick at which it got there. Every pod that ends as sunk has such a tick.
- **The forecast's depths are exact.** The point of no return is the first depth from which the pod sinks all the way down. The resting depths are just those where it stops being heavier than the water, and the forecast's sentence names them all. In open water, a pod without air is never balanced all through a layer, where it could stop anywhere. That a thrown pod gets to a resting depth isn't proved, and not all do.
- **A pod feeds only the first animal that it stays beside for long enough.** The stay is unbroken, and inside an ellipse that reaches 90 m to each side and 40 m up and down, in whole meters. If any animal that is still hungry gets such a stay, the pod is eaten then, and a tie goes to the one that's listed first. The guest that ate it stops waiting, and no other animal does. A thief is never full.
- **The rings agree with the meal.** A ring fills evenly over its animal's own wait. None is full before a dive's last tick, and the ring of the animal that eats is full then. A lost pod was never beside a waiting animal for long enough.

### Stores, the skipper and hints

- **Ballast comes in whole pieces from a limited stock.** Every piece and every pod is either aboard or was thrown. A throw is refused just when there's no pod or too little ballast for it, it's out of range, a pod is still in the water or every guest is fed. A refused throw changes nothing.
- **Nothing throws a pod but a key, a button in the throw button's row, or letting go on the sea.** Which keys, buttons and drags do is only tested.
- **Following the skipper wins.** Once he has advised, throwing just what he advises wins that attempt, and wastes no more pods. He advises, and charges, just as "The skipper" says above. This rests on each plan feeding its own guest: the build plays the eight nights' plans, and open water plays a sea's as it makes it, and is proved to use no sea that fails.
- **A hint is never wrong.** Each pod in the log that fed no guest has the hint that "Hints" gives above, for the animals that were waiting at its throw, and no other pod has one. If it says that no throw would have fed a guest, none of the sliders' throws would. Otherwise, keeping the load and following the hints a slider step at a time leads to a meal, as long as the same guests are hungry. That can take more pods than a night has. Putting a hint into words is only tested.

### The log and the pictures

- **The log has the latest 12 finished dives,** newest first and numbered in order. A dive gets its row as it lands, and a row never changes. Throwing, starting over and the skipper leave the log alone, and a new place starts with an empty one. In a logged dive, a guest waits until the tick at which it eats.
- **The time slider and its two buttons** never throw, land, start over, ask the skipper, sail, save or play a sound. That picking a row doesn't either is only tested.
- **The trace keeps up to four dives, and ends with this attempt's latest,** whether that's under way or has landed. Starting over keeps them, apart from one that's still under way.
- **No dive runs off the trace.** Each tick that's drawn is within the time axis. Turning it into pixels is only tested.
- **The cross that marks the point of no return, its label and both axes' labels have places that don't touch,** wherever the cross is, on a trace from 200 by 300 pixels to 10,000 each way. That they're drawn there is only sampled, and that the words fit was only checked by eye.
- **A ring's width and height are never negative,** on any canvas up to a billion pixels each way. A browser would refuse to draw that, and stop the game. That no size of window stops it in some other way is only tested.

### Saving, links and sound

- **Only four things save anything:** winning a night, switching the sound, keeping a link's sea and finding a new sea.
- **A link's sea is saved only when no kept sea could be read.**
- **Finding a new sea happens only when you press "Find a new sea",** or when no kept sea could be read. That nothing else takes you to a different sea, but for the compass during a visit, is only tested.
- **A win is only saved once each of that night's guests has eaten in one attempt,** and never in open water. It's worth three stars, less the wasted pods and the skipper's price, and at least one. Adding it to your best stars changes no other night, and never replaces a better result.
- **A sea's number names the very sea that the boat is in.** Open water always has a number, which decides its water, boat, animals and stores, and no throw or starting over changes it. A link's number reads back as it was written. A text counts as a number just when it's one to nine plain digits, and is then the number that they spell. That the button copies this tab's number, and that the page opens the one in its address, are only tested.
- **Copying a link** never throws, lands, starts over, asks the skipper, sails, sets the load or the aim, ends looking back, takes `sea` out of the address or saves.
- **No sound is started while the sound is off,** and the audio isn't woken.

### What the proofs leave out

- **What gets written to the browser's storage.** The proofs say when the page saves, and how a win is added to your stars. That each save writes just its own value, and so never wipes your stars or the kept sea, is only tested.
- **What the page shows.** Apart from those about the trace and the rings, no proof says what a view or a canvas shows.
- **Errors.** No proof rules out the page stopping with "Something went wrong."
- **Stet's model of a page** is experimental, and the rules about saving, sound, copying and the time slider rest on it.

### Only tested

- How large the push and the drag are, and so the overshoot, the rebound, and that a pod does settle where the forecast says. Whole dives in generated seas are compared, down and across, with a plain model in floating point that's told which meter the pod is in. A dive's first second is also compared with one that isn't.
- How long each species waits, and that a second has 60 ticks.
- That each night starts with enough aboard for the skipper, as do the seas of open water that the tests draw, and that none of the eight nights balances a pod all through a layer.
- That the page plays a dive at the right pace, and lands it just at its last tick, which is checked after every event of every page test.
- That each sound's notes reach the speaker, that each click, release or key press wakes it unless the sound is off, and that turning the sound off, in any tab, cuts short what's playing.
- That a finger spends a pod only by the throw button or a lone drag of the handle, and that nothing else but a tap changes the aim, in about 90 gestures of one or two fingers. Also the handle's size and place, but not that the force's label keeps clear of it. Touch was emulated, and no real phone or pen was tried.
- That each closing card ignores clicks and taps for its first second, and takes them afterward.
- That no size of window stops the game or loses the attempt, in 42 sizes from 1 by 1 pixel, and that it's drawn properly once there's room again. A tiny window isn't playable.
- That a drag only lasts while its pod can be thrown, and that starting over puts no ballast back on a pod but what the last one had. These are also checked after every event.
- That every win of a numbered night does get saved, which is checked after every event, and is added to what's there, even with two tabs open. The proof only rules out saving at other times.
- That a sea does get kept, that the compass returns to it, and that neither the compass nor another tab disturbs an attempt there.
- That a link opens its sea afresh and does keep it if none is kept, that the kept sea is read afresh first, what the compass does during a visit, that the address loses `sea` with no step for Back, and what a bad link says. That no link breaks the page or changes the stars is tried on some twenty odd addresses and a sample of seas. Making a sea isn't proved to finish, though 20,000 from across the range did when they were tried by hand.
- That the link's button and its messages cover nothing and don't move the sea, in five sizes of window, and a bad link's message in three. A fake clipboard stands in for one that refuses. A real refusal, and that one click selects the whole link, were checked by hand in Chromium.
- That the skipper's button names his price just until it's paid, and that this covers and moves nothing, in four sizes of window.
- That the skipper's message covers no control and isn't under his tooltip, and that the report covers neither picture and doesn't move the sea. Each is tried in five or more sizes of window, from 320 pixels wide, and so is the log, for the same things as the report.
- That picking a row brings the sea, the time slider and the readings into sight together, and that the sea and the throw button are both in sight on a phone that's on its side.
- That only a dive in the log is looked back at, at one of its own ticks, and never with a pod in the water, which is checked after every event. Also each way that looking back ends, what it shows, and "Load this again".
- What the page says and draws, and its controls: the readings, the reports, the log's rows, the warnings, the load that the skipper sets, the lines, the arrowheads, the rings, the trace with its cross and its earlier dives, dragging and the keys. The drawings are sampled at a few pixels, so a canvas's words can't be read back. The labels of the lines, the cross and the time axis are tested before they're drawn.

That working out a hint doesn't make the game stutter was measured by hand, in Chromium on a desktop, where no frame's scripts took over 20 ms.

The few lines that have the browser start its audio and play a note aren't tested, and nor is how it sounds. Nor is the wording of the canvases' other labels: the layers' densities, the animals' depths, the aim and the depth axis.

## Choices that the brief left open

- The physics is exaggerated so that it can be played. Layers differ far more than a real sea's, air is halved at 300 m and not at 10, and a dive takes seconds.
- One pod is in the water at a time. It's lost if it comes back to the surface, drifts out of sight, sinks to the seabed or goes uneaten for 25 seconds. A pod that hits the seabed and still has lift comes back up.
- A pod that's past recovery can still feed an animal, if it sinks by slowly enough.
- A pod has to stay for 1.5 seconds beside a gulper eel or a Humboldt squid, 2 beside a lanternfish or an anglerfish, 2.5 beside a hatchetfish, a barreleye or the oarfish, and 3 beside a vampire squid.
- A pod that's very nearly balanced moves so slowly that it can dissolve well short of its gold line.
- A pod gets no more ballast than is left. Starting over keeps the aim and the load that was last thrown, unless you've changed them since.
- A tap on the handle aims, like any other. A pen counts as a mouse, but where the browser scrolls with a pen, it can only throw from the handle.
- A drag ends without a throw if a key throws its pod, the boat sails or a context menu opens.
- If pods and ballast are both short, the skipper names the pods. What he says stays until you throw, start over or sail.
- A stay of under a tenth of a second reads "less than 0.1 s", and so does any other time that would round to 0.0.
- A sea's number is its seed, so a change to how seas are made would replace the kept sea, and every link's. A test pins one seed's sea. A kept number that no link could name counts as unreadable.
- Whether you're visiting is settled as the link opens, whatever another tab keeps later. The compass then goes to the sea that's kept when it's pressed. A bad link keeps nothing.
- If an address has `sea` twice, the first counts, and percent escapes in it are decoded. A copied link has no `#` part. Sailing takes only `sea` out of the address, even a bad one.
- "Link copied.", or the link to copy by hand, stays until you copy again or leave that sea.
- The trace keeps the last four dives at a place. Its time axis stretches to fit the longest, but counts a dive that's under way only as far as it has got.
- A row says "Sank for good" of any lost pod that passed its point of no return, even if it dissolved or drifted out of sight on the way down, since its report tells of the squeeze.
- Looking back shows no gray lines, and its time axis is at least 8 seconds long, as ever. At a meal's last tick the guest has eaten.
- The skipper's advice, and a mouse's press or a tap in the water, set the aim, so they end looking back. A throw or advice that's refused doesn't. Picking a row ends a drag, and moves the focus to the time slider.
- A wide window that's under 720 pixels high scrolls to show all of the log, so that the pictures don't get too small.
- Every night is open from the start.

## The code

It's all in site/src. rules/ has the physics, the feeding, the stock and the nights, with their claims, and knows nothing of the page. A dive is worked out in whole numbers at the throw, and the page plays it back. A hint is worked out a few forces at each frame, and whatever is left is done as the pod lands. It follows one course for each force, since a dive has the same shape from any splash. The parts of the state that have to agree are one record, in rules/station.stet. game.stet holds that, with the load, the aim and the clock. look_back.stet holds the row and the tick that are picked, and on_show.stet chooses between the two. paint/ draws on the canvases, speaker.stet has the browser play notes, aiming.stet tells drags from taps, address.stet reads and changes the page's address, share.stet copies a link, and app.stet puts the views together.

The page uses Stet's look, icons, data table, dialog, shortcuts and tooltips. It leaves out toasts, because on a phone one lies over the controls wherever it's put. It also leaves out the tabs widget for picking a night, because tabs select as the arrow keys pass over them, which would abandon the night in progress.
