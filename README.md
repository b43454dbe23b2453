# Supper for the Oarfish

This is a game in a web page, about what makes things float and sink. Deep animals will only feed at their own depths, and your research boat has a few pods of food to send down through a sea that grows denser in layers. You give each pod ballast and air, and throw it so that it lingers beside a hungry guest. There are eight nights, which end with the oarfish, and then open water, where the seas are made up.

It's written in Stet, whose pages are experimental, and it has only been tried in Chromium.

## Start it, and win the first night

You need Stet, and Node 22.15 or later. Run this in the project's folder, and open http://127.0.0.1:8080.

    stet run --watch

1. **Look at the pod on deck.** It has 2 pieces of ballast and 80 ml of air, and its forecast says "Settles at 297 m." A gold line in the sea shows where a pod will settle, and this one runs through the lanternfish's green ring.
2. **Press "Throw the pod",** leaving the splash by the boat and the force at 30%. The pod overshoots, rebounds and drifts into the ring, while the trace beside the sea draws its depth.
3. **Wait for the ring to fill.** The page says "The lanternfish ate it at 292 m.", and you have three stars. Press "Next night".

From then on, you set the ballast and the air yourself, and aim with the sliders or by dragging. Watch for a red line, which is the pod's point of no return. Below it, the air is squeezed too small for any deeper water to hold the pod up.

These commands check the game and build it. The page's tests need Chromium.

    stet prove --thorough
    stet test --thorough
    stet release            # writes the site to site/dist

## What's proved

Each rule that's marked ✓ in [the rule book](#the-rule-book) is proved, for every sea, pod and throw. Those rules cover which way a pod is pushed, how its dive ends, its forecast, who eats it, the stores, the stars, the skipper's advice, the hints, the log, what fits on the trace, when the page saves and when it's silent.

The proofs have these limits:

- They say when the page saves, but not what gets written to the browser's storage.
- Apart from those about the trace and the rings, they don't say what a view or a canvas shows.
- They don't rule out the page stopping with "Something went wrong."
- They don't say that making a sea finishes, though 20,000 seas from across the range did when they were tried by hand.
- Those about what can throw, save, sound or sail rest on Stet's model of a page, which is experimental.

## What's only tested

A rule without a ✓ is at best tested. Where this list says "always", the rule is checked after every event of every page test.

- **Dives.** Tests cover how large the push and the drag are, and so the overshoot, the rebound and that a pod does settle where the forecast says. Whole dives in generated seas are compared, down and across, with a plain model in floating point that's told which meter the pod is in, and a dive's first second with one that isn't. Tests also cover each species' wait, the length of a tick and the pace of the playback. A dive always lands just at its last tick.
- **The nights and the skipper.** Each night, and each sea that the tests draw, starts with enough aboard for the skipper, and no night balances a pod all through a layer. Tests read back the load that he sets, the warnings and the price on his button.
- **The controls.** Tests cover which keys, buttons and drags throw, what about 90 gestures of one or two fingers do, the handle's size and place, and each closing card's first second. A drag always ends once its pod can't be thrown, and starting over always puts back no ballast on the pod but what the last one had.
- **Looking back.** Tests cover what it shows, each way that it ends, "Load this again", and that picking a row changes nothing. It's always at a tick of a logged dive, with no pod in the water.
- **Saved stars and seas.** Every win of a numbered night always gets saved. Tests cover that it's added to what's there even with two tabs open, and that no save wipes the stars or the kept sea. They also cover that a sea does get kept, where the compass goes, and that nothing else changes the sea or disturbs an attempt.
- **Links.** Tests cover which number is copied and opened, that the kept sea is read afresh first, visits, the address and bad links. That no link changes the stars or breaks the page is tried on some twenty odd addresses and a sample of seas. A fake clipboard stands in for one that refuses.
- **Sound.** Tests cover that each sound's notes reach the speaker, what wakes it and what cuts it short.
- **Words and pictures.** Tests read back the readings, the reports, the hints and the log's rows. Where the lines, arrowheads, rings, trace and cross are drawn is sampled at a few pixels. A canvas's words can't be read back, so the labels of the lines, the cross and the time axis are tested before they're drawn.
- **Window sizes.** In 42 sizes from 1 by 1 pixel, the game neither stops nor loses the attempt, and it's drawn properly once there's room again. In three to six sizes each, the report, the log and a link's button and messages neither cover nor move the sea, the skipper's price covers and moves nothing, and his message covers no control and isn't under his tooltip. In four sizes, picking a row brings the sea, the time slider and the readings into sight together. On a phone that's on its side, the sea and the throw button are both in sight.

A few things were only checked by hand, in Chromium on a desktop. Working out a hint took no frame's scripts over 20 ms, the pictures keep in step with the readings, and the trace's words fit their places. A real refusal to copy shows the link, and one click selects all of it.

Nothing checks the few lines that have the browser play a note, how it sounds, or that the force's label keeps clear of the handle. Nor is the wording of the densities, the animals' depths, the aim or the depth axis checked. Touch was emulated, and no real phone or pen was tried.

## Known problems

- A link with a user name in it, such as `http://ann@HOST/?sea=7`, breaks sailing.
- At 1280x551, picking a row leaves the time slider out of sight.
- At 1366x768 the empty log's sentence is out of sight, and on phones some labels overlap.
- The skipper can load a pod that the forecast condemns, as on sea 98. It still feeds its guest.
- Letting go of a drag after pressing ? throws from behind the help.
- Pressing R before any throw leaves the skipper's message up.

## The rule book

### Dives

The physics is exaggerated so that it can be played. Layers differ far more than a real sea's, and a dive takes seconds. It goes in steps called ticks, 60 to a second.

- ✓ **Weight and squeezed volume decide.** At each tick, drag aside, a pod gains speed downward just when it outweighs the water that it displaces at that depth, and upward just when it's lighter. It weighs 950 g, and 80 g more for each piece of ballast, and displaces a liter plus its air. Air shrinks by Boyle's law. More ballast always gives less lift, and more air never gives less.
- Air is halved at 300 m, and not at 10.
- ✓ A layer reaches its own density evenly over its first 80 m, and deeper water is never lighter.
- ✓ A dive starts at the splash. At each tick, the pod picks up a twentieth of what it lacks of its layer's current, and moves by its speed, to within a millimeter. The seabed never holds a pod that has lift.
- ✓ **An uneaten pod is lost** at the first tick at which it's back at the surface, on the seabed and heavier than the water there, or out of sight, and in that order if two apply. If none has happened after 25 seconds, it dissolves.
- ✓ **Too deep is forever.** A pod that reaches its point of no return never rises again, and the dive records the first tick at which it got there. Every pod that ends as sunk has such a tick.
- ✓ **The forecast's depths are exact.** The point of no return is the first depth from which the pod sinks all the way down. The resting depths are just those where it stops being heavier than the water, and the forecast's sentence names them all. In open water, a pod without air is never balanced all through a layer.
- Not every pod gets to a resting depth. One that's very nearly balanced can dissolve well short of its gold line.

### Meals

- ✓ **A pod feeds only the first animal that it stays beside for long enough.** The stay is unbroken, and inside an ellipse that reaches 90 m to each side and 40 m up and down, in whole meters. The pod is eaten as soon as any hungry animal gets such a stay, and a tie goes to the animal that's listed first. The guest that ate stops waiting and ignores pods, and no other animal does. A Humboldt squid is a thief, and is never full.
- A pod has to stay for 1.5 seconds beside a gulper eel or a Humboldt squid, 2 beside a lanternfish or an anglerfish, 2.5 beside a hatchetfish, a barreleye or the oarfish, and 3 beside a vampire squid.
- A pod that's past recovery can still feed an animal, if it sinks by slowly enough.
- ✓ **The rings agree with the meal.** A ring fills evenly over its animal's own wait. None is full before a dive's last tick, and the ring of the animal that eats is full then. A lost pod was never beside a waiting animal for long enough.

### Stores, nights and stars

- ✓ **Ballast comes in whole pieces from a limited stock.** Every piece and every pod is either aboard or was thrown. A throw is refused just when there's no pod or too little ballast for it, it's out of range, a pod is still in the water or every guest is fed. A refused throw changes nothing.
- The pod on deck gets no more ballast than is left. Starting over keeps the aim and the load that was last thrown, unless you've changed them since.
- ✓ A night ends only when it's won or out of pods. A win is worth three stars, less one for each wasted pod and one for the skipper, and never fewer than one.
- For one second after a night ends, a click or a tap on its closing card does nothing, and doesn't move the focus. That goes for a press that begins in that second and ends later, too. Keys work at once.
- Every night is open from the start, and the page opens on the first that you haven't won.

### Aiming and throwing

- ✓ Nothing throws a pod but a key, a button in the throw button's row, or letting go on the sea.
- T throws, H hurries, R starts over and ? opens the help.
- A mouse drags from anywhere in the water, and letting go in the water throws. A press that moves under 12 pixels only aims.
- A finger drags and throws only from the round handle at the tip of the aim's arrow. A tap aims, on the handle or off it. Off the handle, fingers scroll and zoom the page without changing the aim or ending looking back.
- A second finger, anywhere on the page, ends a finger's drag without a throw, and leaves the aim where it had got to.
- Any drag ends without a throw if Escape is pressed, a key throws its pod, the boat sails, a row is picked or a context menu opens.
- A pen counts as a mouse, but where the browser scrolls with a pen, it can only throw from the handle.
- The page goes by where a finger lands, and can't tell what was meant. A lone swipe that begins on the handle is a drag, even if it was meant to scroll. A touch that only stops a gliding page may count as a tap.

### Reports and hints

✓ A pod that's lost or stolen gets the first of these hints that applies, and no other pod gets one:

1. Splash further left or right, if this load and force would have fed a guest from another splash. It points to the nearest, and left in a tie.
2. Throw softer or harder, if this load would have fed one at another force, from any splash. It points to the nearest, and softer in a tie.
3. No throw of this load would have fed a guest.

- ✓ Only the sliders' throws count, and only the guests who were hungry at that throw. Thieves steal as ever, and what's left aboard makes no difference.
- ✓ After either of the first two, keeping the load and following the hints a slider step at a time leads to a meal, as long as the same guests are hungry. That can take more pods than a night has.
- A hint is free, comes at the end of the report, and never shows before its dive ends.
- A stay of under a tenth of a second reads "less than 0.1 s", and so does any other time that would round to 0.0.

### The skipper

- ✓ He has a written plan for each guest. He advises just when a pod can be thrown, there's a pod for each hungry guest, and there's ballast for all of those guests' plans. His advice is then the first hungry guest's plan, and otherwise he charges nothing. His price is paid once, and lasts through starting over, until you sail elsewhere.
- ✓ **Following him wins.** Once he has advised, throwing just what he advises wins that attempt, and wastes no more pods. This rests on each plan feeding its own guest. The build plays the eight nights' plans, and open water plays a sea's as it makes it, and uses no sea that fails.
- He loads and aims the pod that he advises. If he can't advise, he changes nothing and says what's short, which is pods if both are. What he says stays until you throw, start over or sail.
- Until he's paid, his button says that he costs a star.
- Between dives, the page warns if there are too few pods, or else if there's too little ballast for his plans. That warning counts only his plans. Lighter pods may still win, so you can go on throwing, and nothing tells you whether they will.

### The log, and looking back

- ✓ The log has the latest 12 finished dives at this place, newest first and numbered in the order thrown. A dive gets its row as it lands, so one that's taken back uses no number, and a row never changes. Throwing, starting over and the skipper leave the log alone, and a new place starts with an empty one. In a logged dive, a guest waits until the tick at which it eats.
- Reloading empties the log.
- A row says "Sank for good" of any lost pod that passed its point of no return, even if it then dissolved or drifted out of sight.
- Whenever no pod is in the water, you can pick a row. The pictures then show that dive alone, with its own lines, report and hint, the animals as they were, and no handle. A time slider gets the focus, starts at the dive's end, and moves by single ticks. Nothing aboard changes.
- ✓ The time slider and its two buttons never throw, land, start over, ask the skipper, sail, save or play a sound.
- Looking back ends with Escape, "Back to the deck", throwing, starting over, sailing, or whatever sets the load or the aim. That includes the skipper's advice, a mouse's press and a tap in the water, but not a throw or advice that's refused.
- While a pod can be thrown, "Load this again" puts that dive's load and aim on deck. If too little ballast is left, it says so and changes nothing.

### The pictures

- ✓ The trace keeps up to four dives at a place, and ends with this attempt's latest. Starting over keeps them, apart from one that's still under way.
- The time axis is at least 8 seconds long. It stretches to fit the longest dive, but counts one that's under way only as far as it has got.
- ✓ Each tick that's drawn is within the time axis.
- ✓ The cross that marks the point of no return, its label and both axes' labels have places that don't touch, on a trace from 200 by 300 pixels to 10,000 each way.
- ✓ A ring's width and height are never negative, on any canvas up to a billion pixels each way. A browser would refuse to draw that, and stop the game.
- A wide window that's under 720 pixels high scrolls to show all of the log. A tiny window isn't playable.

### Open water

- ✓ Open water always has a number, which decides its water, boat, animals and stores, and no throw or starting over changes it.
- That number is the sea's seed, so a change to how seas are made would replace the kept sea, and every link's. A test pins one seed's sea.
- The browser keeps the latest sea that any tab made, and the compass and night 8's closing button go to it. If there's none, the next sea that you reach is kept, even by a link. A kept number that no link could name counts as unreadable.
- ✓ A new sea is made only when you press "Find a new sea", or when no kept sea could be read.
- That button is offered in open water whether or not the sea is won, and winning doesn't give it the focus.
- In open water the compass does nothing, except during a visit. Another tab's new sea never disturbs an attempt.

### Links to a sea

- Open water always offers "Copy a link to this sea", and the eight nights never do. It copies the page's whole address, with `?sea=` and the number of this tab's sea as its only query, and no `#` part. It says "Link copied.", or shows the link to copy by hand if the browser won't copy. Either stays until you copy again or leave that sea.
- ✓ Copying never throws, lands, starts over, asks the skipper, sails, sets the load or the aim, ends looking back, takes `sea` out of the address or saves.
- ✓ A text is a sea's number just when it's one to nine plain digits, which may begin with zeros, and it's then the number that they spell. A link's number reads back as it was written.
- If an address has `sea` twice, the first counts, and percent escapes in it are decoded. The rest of the query is ignored.
- Opening or reloading a link starts that sea afresh, with full stores and an empty log. No link changes any stars.
- ✓ A link's sea is saved only when no kept sea could be read.
- If a different sea is kept as the link opens, you're visiting, whatever another tab keeps later. The compass then takes you, afresh, to the sea that's kept when it's pressed.
- If `sea` isn't a sea's number, the page opens as usual, keeps nothing, and says "That link doesn't name a sea." until you throw or sail.
- Sailing anywhere else, or finding a new sea, ends a visit and takes only `sea` out of the address, even a bad one. It adds no step for Back.

### Saving and sound

- The browser keeps your best stars and the sound setting, but not an attempt.
- ✓ **Only four things save anything:** winning a night, switching the sound, keeping a link's sea and finding a new sea.
- ✓ A win is only saved once each of that night's guests has eaten in one attempt, and never in open water. Adding it to your best stars changes no other night, and never replaces a better result.
- ✓ No sound is started while the sound is off, and the audio isn't woken.
- While the sound is on, each click, release or key press wakes the audio. Turning it off, in any tab, cuts short what's playing.

## The code

It's all in site/src, and each subject's tests are in a .tests file of their own, with their shared steps in helpers.tests.

- **rules/** has the physics, the feeding, the stock and the nights, with their claims, and knows nothing of the page. A dive is worked out in whole numbers at the throw. A hint is worked out a few forces at each frame, from one course for each force, and whatever is left is done as the pod lands. The parts of the state that have to agree are one record, in station.stet.
- **The page's state** is in small files. game.stet holds the station, deck.stet the load and the aim, and best_stars.stet the saved stars. dive_clock.stet plays a dive back, and sailing.stet decides where the boat goes and which sea is kept. look_back.stet holds the row and the tick that are picked, and on_show.stet chooses between that and the game.
- **The views** are put together in app.stet, which also has the claims about the whole page. aiming.stet tells drags from taps, paint/ draws on the canvases, and words.stet has the reports and the warnings.
- **The browser's** address, clipboard and audio are reached through address.stet, share.stet and speaker.stet.

The page uses Stet's look, icons, data table, dialog, shortcuts and tooltips. It leaves out toasts, because on a phone one lies over the controls wherever it's put. It also leaves out the tabs widget for picking a night, because tabs select as the arrow keys pass over them, which would abandon the night in progress.
