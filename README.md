# Keeping the Runways Clear

Elephant shrews escape danger by racing along tiny paths that they know by heart and keep free of
leaves. But time spent sweeping isn't spent eating, so each shrew has to decide which stretches of path
are worth the upkeep. This wood lets you watch two thousand of them decide. You shake down leaves and
send a hawk's shadow over, and each scare shows whose housekeeping paid off.

Fussy shrews have blue coats, sweep the most, and mostly run clean. Easygoing ones are plum, and often
trip. Steady ones are black, and in between. Fussiness costs only a little food in the end: after half
an hour alone, fussy shrews are 92% full, and easygoing ones 98%.

## Running it

    stet run      # serves the wood at http://127.0.0.1:8080
    stet prove    # proves the claims
    stet test     # runs the tests, some of them in Chromium, in about a quarter of an hour

Open that address in a browser that has WebGPU. It's the same wood at each visit, so reload the page,
and try this straight away:

1. **Watch a shrew.** Press `W`. The view closes in on Tatu, the easygoing one, and a card tells you
   what it's doing. The blue line is the way that it would run now.
2. **Bury its path.** Hold `S` for three seconds, and wait three more for the leaves to land.
3. **Send the hawk.** Press `H`. Tatu bolts along its blue line, leaves or no leaves.
4. **Read what happened.** The line turns red, with a burst at each heap that tripped Tatu. Within 15
   seconds the card says "Hiding after" so many stumbles, and "Runs: 0 clean of 1". The summary's
   "Last scare" counts the shrews that ran clean and those that tripped.

A wild hawk comes about 12 seconds after the page opens, and about once a minute if you send none. If it
gets there first, wait until Tatu is out and its blue line is long, and then press `H`. The card will
count both runs.

You can also tap or drag with the toolbar's tools, scroll or pinch to zoom, offer the watched shrew ants
with `A`, and show a map of every shrew's record with `R`. Press `?` for the rest.

## The rules

A *tick* is a thirtieth of a second. Each shrew's territory has fixed *lines* between its *junctions*,
and a *stretch* is a path that it keeps along one line. *Cover* is either of its two plants, the den and
the refuge. A *heap* is the leaves on one cell of ground, and a *flick* sweeps one leaf aside.

What's proved holds for every input, but no function is proved to return, or never to panic. Whatever
isn't called proved here is only tested.

### The brief's three

**1. A fleeing shrew takes the quickest route to cover that it remembers, even into a leaf.** It's
proved that the route follows remembered stretches to cover, that no other such route is quicker, and
that the shrew keeps to it, and hides only at its end. One that's still opening a path always turns
back, even a step short of cover. It's also proved that each heap that it steps onto trips it, and that
nothing else does. Just where each step falls, and that the blue line shows this route, is only tested.

**2. Sweeping moves leaves without destroying them.** It's proved that the leaves on the ground, in the
air and on the trees always add up to the same number, whatever you do. It's also proved that a shrew
moves one leaf at a time, and that neither the breeze nor rot bares any ground. Which leaf is swept and
where it lands is only tested. So is that the trees regrow the leaves that rot under deep heaps, and
that no leaf is let go over a heap that's six deep.

**3. A shrew can't sweep and eat in the same moment.** It's proved that in a tick in which it takes any
ants, it moves no leaf, takes no step and is left with no flick under way, and that an eating shrew is
never posed as sweeping. It's also proved that its belly fills only by ants, one mouthful in a tick at
most, and empties twice as fast while it sweeps. That shrews do eat and sweep, how long a flick lasts,
and that a nest's mouthful comes from the nest where the shrew stands and costs it just one, is only
tested.

### Scares

**4. Every hawk scares every shrew under it, and kills none.** It's proved that a shrew in the open
bolts just when a hawk alarms it, that one under cover stays there, and that no shrew dies. It's also
proved that one that tripped is set to hide for twice as long, and gets a worse fright, up to a limit.
How hawks fly, how far their alarm carries, and how a fright wears off, is only tested.

**5. A shrew remembers how many heaps it met on a stretch, and counts it as slower for each.** A walk or
a run from end to end replaces the count. A run along part of a stretch can only raise it. A walk that's
cut short counts each known heap once, but may forget one for each leaf that was swept. Stumbles are
only learned under cover, and not on a path that was still being opened. All of that is proved. That it
forgets just the heaps that it cleared is only tested.

**6. No shrew is cut off from cover.** It's proved that every stretch that it remembers is a real line
of its territory and leads to cover, as does the last junction that it was at. That holds because each
change to its paths is checked as it's made, and the program would panic rather than add a loose
stretch.

### Upkeep and food

**7. Sweeping clears the way, and has its limit.** It's proved that a sweeping shrew never steps onto a
heap, and that every walk ends, whatever falls on it, though a handful of ants holds it up. It's also
proved that a walk's sweeping and clambering count against the kept stretch that it was on, and that
stumbles don't. It's only tested that a shrew clears the path's sides too, and that it loses heart and
clambers on after 45 leaves, with 2 more for each step of a new path.

**8. A hungry shrew sweeps less, and a frightened one more.** It's proved that the urge to sweep never
rises with hunger or falls with fright, and that an empty belly more than halves it. It's only tested
that shrews act on the urge, that hungry ones open more paths to food, and frightened ones more
shortcuts.

**9. A shrew only gives up a stretch that's "Too costly".** That's proved. A stretch is "On trial" for
its first 30 seconds, and then "Needed" if the shrew couldn't give it up at any cost. Otherwise it's
"Too costly" if the shrew would now give it up from one of its ends, and "Worth it" if not. That each
stretch gets its trial and the right verdict is only tested.

**10. A starving shrew doesn't work against its own food.** It's proved that under a quarter full, it
begins no path to its refuge or to a junction that its paths already reach, and gives up no stretch that
it needs to reach a nest. It's only tested that it still finishes a path, opens branches, gives up what
it can spare, and reopens a way to its den if it has none.

**11. There's enough food.** It's proved that a territory's lines never change, and that one ends at
each nest. It's only tested that a shrew could reach every nest and plant, that neighbors' paths don't
touch, and that each territory has at least a third more ants than a shrew that never swept would need.
With no hawk or shake, at most 20 shrews stay under a tenth full from minute 20 to minute 30, which is
also only tested.

**12. An offer tops the watched shrew's handful of ants up to 300 mouthfuls.** In the open, the shrew
then stands still and takes one in each tick, before any nest's. Once it's full, the rest crawl away,
and while it's fleeing or under cover it keeps them. All of that is proved, and so is that an offer does
nothing if no shrew is being watched. It's only tested that no other shrew is fed, that the shrew then
takes up the same walk, and that it keeps its handful when you stop watching. During a pause the ants
are handed over at once, and eaten afterward.

**13. The wood opens lived-in.** Shrews begin with most of the stretches that they want, and the less
fussy ones with more stray leaves on them. Left alone, the share of fussy shrews that would run clean
stays at least 20 points above that of easygoing ones. That's only tested, for the first ten minutes.

### What you see and do

**14. The books balance.** Each of a shrew's ticks goes under Eating, Sweeping, Walking, Resting or
Scared, by what it was doing as the tick began, unless it moved a leaf, ate from its handful or bolted
in it. Each run is counted once, as it ends. A shrew that's scared on its doorstep hides and takes
fright, but has had no run. All of that is proved, as is that the ticks add up to the wood's age, and a
temper's runs to the sum of its shrews'. The averages, and what the panels show, are only tested. Each
share is rounded by itself, so a card's five may not make 100.

**15. "Last scare" tells of the latest scare in which a run has ended.** A scare lasts until the sky is
empty and no shrew is running, so a second hawk may add to it. It's proved that the wood's tally is
never empty once a run has been counted. Which runs it has, and that the summary shows them, is only
tested.

**16. The picture shows how each run went.** A clean run is traced and ringed in blue, and a tripped one
in red, for about five seconds after it ends. A shrew that only ducked back under cover gets no ring.
Each stumble has a burst, which lies under a running shrew, and over everything once that has hidden.
The map tints a territory blue if most of its runs were clean, red if most tripped, and pale for a tie.
Signs on the banks of the watched shrew's stretches give its verdicts, except from far away. A stretch
with no banks has them on its floor. All of that is only tested.

**17. Only the tools, the ants and the camera affect the shrews.** The panels, the signs and the map
only read the wood. But wild hawks cross just the window, so moving the camera changes whom they scare,
and so does watching a shrew, since that moves the camera. For the same reason, the runs in "All scares"
and the map may be those of only a few shrews. This is only tested.

**18. A tap chooses the shrew that's drawn there,** or else whichever is nearest, itself or by a stretch
that it keeps. `W` is such a tap on the middle of the window. This is only tested.

**19. A held `H` or `S` goes on working while you move, zoom or choose a shrew.** It ends when you let
go, leave the window, or start another shake or hawk. A finger starts one when it lifts, or once it has
been down alone for 0.3 seconds, or 0.1 with no key held. It's proved that no input to the world ends a
key's hold at once, but its release, another key or a tap of a tool. The rest is only tested, as is that
taps that are made during a pause all take effect when the wood runs again.

**20. No control lies on another, in any window from 320 by 320 up.** In a small window the card shows
one part at a time, and the summary folds, or is cut off if there's no room to open it. One that's over
760 wide has zoom buttons, and the toolbar steps aside for them, or for a watched territory. This is
only tested.

## Known limits

- "Zoom in" during the glide to a chosen shrew may close in on its neighbors.
- Panels cover part of the watched territory in some windows, such as 768 by 1024.
- At 480 by 320 with a card, the opened summary's legends spill out of it.
- Zooming out stops where the wood just fills the window, so some of it may still be out of view.
- The tests draw in software, so the frame rate on a real GPU hasn't been measured.

## The code

It's in site/src. The wood's rules run on the CPU, and nothing in them draws.

| To read about | Start with |
|-|-|
| The leaves | litter.stet, then weather.stet |
| The way to cover | routes.stet, network.stet and escape.stet |
| A shrew | shrew.stet, then its parts in shrew/: day.stet, decisions.stet and scares.stet |
| What the claims about a shrew mean | promises.stet |
| The books, and how they add up | books.stet, then standing.stet and tally.stet |
| The whole wood | woodland.stet, then plots.stet and territory.stet |
| The viewer | world.stet, then hand.stet, choosing.stet and wild_hawks.stet |
| The picture | draw/scene.stet. There are no images, since each shape is cut out by its shader |
| The page | app.stet, and its panels summary.stet and card.stet |
| The tests | helpers.tests, and the .tests file beside each module. The page's are in page_tests/ |

The page uses Stet's look, icons, dialog, tooltips, shortcuts and gestures, extra/data_table for "All
scares", and extra/zoomable's rules and buttons. It leaves out the `Zoomable` view, which takes every
drag for itself and zooms markup, where here a drag works a tool on a canvas. It leaves out
widgets/tabs, since the arrow keys here move the camera wherever the focus is. The last scare's three
bars have nothing to sort or filter, so they aren't an extra/data_table.
