# Keeping the Runways Clear

Two thousand elephant shrews keep private escape paths through the copper litter of a dry woodland.
Sweeping costs them feeding time, so each one opens the stretches that are worth the upkeep and gives
up those that aren't. Fussy shrews are lean and mostly run clean. Easygoing ones are plump, and trip.
Fussy ones have blue coats, steady ones black, and easygoing ones plum.

- **Shake leaves** down on a path, and see it swept, or given up and left to go dull.
- **Fly the hawk** with a tap, or hold to steer it. A clean run to cover is traced in blue, and one
  that met a leaf in red. Shrews that are often scared sweep more, and open more shortcuts. If you
  send no hawk, a wild one comes by about once a minute.
- **Watch one** shrew, with the route that it would take now, its books, and signs beside each of its
  stretches that say why it keeps that one.
- **Offer ants** on its card, or `A`, gives the watched shrew a handful of 300 mouthfuls.
- **See whose housekeeping paid off.** The summary has each temper's runs in the last scare or in all
  of them. **Show records**, or `R`, tints a territory blue if its shrew has had more clean runs than
  tripped ones, red if fewer, pale if as many, and not at all if it has had none. The runs in
  "All scares", and the map, only tell of shrews that a hawk has passed over. Wild hawks cross only
  the window, so those may be few. "Sweeping" and "Belly" there are averages over all of a temper's shrews.
- Scroll or pinch to zoom, in as far as single leaves. Zooming out stops where the wood just fills the
  window, so some of it may still be out of view. Press `?` for the keys.
  Hold `S` to shake or `H` to fly the hawk, and the arrow keys carry it along.

It needs a browser that has WebGPU.

    stet run      # serves it at http://127.0.0.1:8080
    stet prove    # proves the claims
    stet test     # runs the tests, some of them in Chromium

## The rules

A tick is a thirtieth of a second. A territory has fixed *lines* along which a path could run, from one
*junction* to another, and a *stretch* is the path along one line. *Cover* is either of its two plants,
the den and the refuge. A *heap* is one or more leaves on one cell of ground, and a *flick* sweeps one
leaf aside.

**A fleeing shrew takes the quickest route that it remembers, even into a leaf.** It's proved that
the route is made of remembered stretches, that it ends in cover, and that no other such route is
quicker, whether it turns back or runs on. A shrew that's still opening a path always turns back, even
a step short of cover. It's also proved that the route follows those stretches' curves, that the shrew
keeps to it, whatever lies on it, and that it hides only at its end. Just where on a curve each step
falls, and that a watched shrew's blue line shows this route, is only tested.

**It remembers the leaves that it has crossed.** It's proved that after a walk, a stretch counts as
slower for each heap that the shrew clambered over, and as quick again if it met none. If it's scared
partway along, it still counts each heap that it knew of there, once, but may forget one for each leaf
that it swept. It only ever remembers real lines of its territory. That it forgets just the heaps that
it cleared is only tested.

**It remembers the leaves that it trips on.** It learns them when it reaches cover, so its route
never changes during a run. On a stretch that it ran from end to end, it then counts just the heaps
that tripped it there. On one that it ran only part of, it keeps its earlier count, unless more heaps
than that tripped it. So it overlooks no heap that it has just tripped on along a stretch that it
keeps. It learns nothing of a path that it was still opening, and stumbles don't count as upkeep. All
of that is proved.

**A run of no steps isn't a run.** A shrew that's scared on its doorstep hides, and is frightened, as
after a clean run, but that isn't counted among its runs. That's proved. That it's left out of the
last scare's tally, gets no ring, and has "Ducked back under cover" on its card, is only tested.

**Once any run has been counted, "Last scare" is never empty.** A scare lasts until the sky is empty and
no shrew is running, and a hawk that joins one adds to its figures. They stay until a run ends in a
later scare, and then start afresh from that run. It's proved that the wood's tally has a run in it
whenever any shrew's books do. Which runs it has, and that the summary shows it, is only tested.

**Sweeping clears the way, and has its limit.** It's proved that a sweeping shrew never steps onto a
heap, and that every walk ends, whatever falls on it, though a handful of ants holds it up. The sweeping
and clambering on a stretch that it keeps are booked against that stretch, even if a scare cuts the walk
short. That it clears the sides of the path too, doesn't lose heart too soon, and finishes its walk
even if it's offered ants in every tick, is only tested.

**No leaf is made or destroyed.** It's proved that the leaves on the ground, in the air and on the
trees always add up to the same number, whatever the viewer does. A shrew can only put them in the
air, one at a time, and neither the breeze nor rot ever bares any ground. Which leaf is swept, where
it lands, and that a long shake doesn't fill the air, is only tested.

**A shrew can't sweep and eat in the same moment.** It's proved that in a tick in which a shrew takes
any ants, it moves no leaf, takes no step and is left with no flick under way. Its belly fills only by
the ants that it takes, and empties twice as fast while it sweeps. That shrews do eat at nests and
sweep, how long a flick lasts, and how many ants a nest has, is only tested.

**A shrew takes at most one mouthful in a tick, out of a nest or out of its own handful.** An offer
tops the watched shrew's handful up to 300, and never beyond. From the next tick, a shrew that's in the
open stands still and takes one mouthful from it in each tick. Those fill it as a nest's do, and it
leaves any nest's ants until the handful is gone. Once it's too full for another mouthful, the rest
crawl away. One that's fleeing or under cover keeps its handful for later. All of that about the
handful is proved. So is that no tick fills a belly by more than one mouthful, and that an offer does
nothing if no shrew is being watched. That any other mouthful comes from a nest where the shrew stands,
and costs that nest just one, is only tested. So are the card's count, the ants that are drawn, and
that the button and the key feed the shrew on the card and no other.

**A wood in which no ants are offered runs exactly as it did before they could be.** It's proved that
a new shrew has no handful, and that no tick or scare gives it one. The rest is only tested, against
figures that were taken beforehand from three minutes of a small wood.

**Every hawk scares every shrew under it.** It's proved that a shrew that's walking or eating bolts
in the tick in which any hawk alarms it, and at no other time, and that one under cover stays there.
How far a hawk's alarm carries, and when hawks come, is only tested.

**Every heap in the way trips a fleeing shrew.** It's proved that it stumbles on each heap that it
steps onto, and on nothing else. One that tripped is then set to hide for twice as long as one that
ran clean, and gets a worse fright, up to a limit. Which cell of litter a step falls in is only
tested, and so are the tally of runs and how a fright wears off.

**A red run shows why.** While a hidden shrew's red line shows, so does a burst at each place where it
tripped, at any zoom, and over any plant, tree or shrew. While it's still running, its bursts lie on the
ground, so that it's seen to tumble. That's only tested.

**A hungry shrew sweeps less, and a frightened one more.** It's proved that the urge to sweep never
rises with hunger or falls with fright, and that on an empty belly it's under half what it is on a full
one. That shrews act on the urge is only tested. One whose urge is high enough sweeps on every walk.

**A starving shrew doesn't work against its own food.** It's proved that while its belly is under a
quarter full, a shrew begins no new path to its refuge, or to a junction that its paths already reach,
and that if it gives a stretch up, it can still walk to every nest that it had a path to. That it
may finish a path that it has begun, still opens branches, and gives up what it can spare, is only
tested. It may also reopen a path to its den, if none of its paths leads there any more.

**The books balance.** From the wood's first tick, a shrew puts each tick under Eating, Sweeping,
Walking, Resting or Scared. That goes by what it was doing as the tick began, except that a tick in
which it moves a leaf is Sweeping, one in which it takes from its handful is Eating, and one in which
it bolts is Scared. That's proved, and so is that the five add up to the wood's age, that a shrew
counts each run once as it ends, and that a temper's runs over all scares are the sum of its shrews'.
The share of sweeping, the average belly, the tally of the last scare, and that the panels show these
figures, are only tested.

**A shrew only gives up a stretch that's "Too costly".** Each stretch that it keeps has the first of
these verdicts that fits. It's "On trial" if it was opened under 30 seconds ago, "Needed" if the shrew
couldn't give it up from either end whatever it cost, "Too costly" if the shrew would now give it up
from one end or the other, and otherwise "Worth it". It's proved that no tick or scare takes a stretch
from a shrew unless its verdict is then "Too costly". That each verdict is the right one, "Too costly"
included, is only tested, and so is that a new stretch gets its trial.

**The wood opens lived-in.** From the first frame on, in a wood that's left alone, the share of fussy
shrews that would run clean is at least 20 points above that of easygoing ones. That's only tested, in
the page's wood, for its first ten minutes.

**A tap chooses the shrew that it's on.** That's the shrew as it's drawn, tail and all. Otherwise, a tap
on a stretch that a shrew keeps, ends included, chooses that shrew. Anywhere else, it chooses whichever
shrew is nearest, or keeps a stretch that's nearer still. `W` is a tap on the middle of the window. That's
only tested, on every shrew and kept stretch of the page's wood, from near and far.

**A held `H` or `S` goes on working while you move, zoom or choose a shrew.** It ends when you let go of
the key, leave the window, or start another shake or hawk. A finger on the wood starts one when it
lifts, or once it has been down by itself for 0.3 seconds, so a second finger has that long to land.
With no key held, it has 0.1. It's proved that no input to the world ends a key's hold at once, but its
release, another key or a tap of a tool. That the page sends the right input, and that the tool goes on
working from tick to tick, is only tested.

**Showing something never changes what a shrew does.** The summary, the card, the signs and the map are
only given the wood to read. A test also runs the page with the map and "All scares" on and off. Moving
the camera does change things, since wild hawks fly across the window, and watching a shrew moves it.

**Every ants' nest has a line that leads to it.** It's proved that one of the territory's lines ends
at each nest. That the line joins the loop is only tested, and so is that there's enough food: in the
page's wood, with no hawk and no shake, at most 20 shrews stay under a tenth full from minute 20 to
minute 30.

**No shrew is cut off from cover.** It's proved that every stretch that a shrew remembers leads to
cover, and so does the last junction that it was at. That holds because each change to its paths is
checked as it's made. A shrew won't give up a stretch that another depends on, and the program would
panic rather than add one that joins on to nothing.

It's also proved that no shrew dies, that a territory's lines never change, and that an eating shrew
is never posed as sweeping.

Everything else is only tested: which stretches are opened and given up, that housekeeping pays off,
that neighbors' paths don't touch, that a line leads to every plant, the hawk's flight, taps and keys,
the camera, the panels and the picture. The page tests look in the picture for each kind of thing in it,
including leaves that are falling, blown or swept. They draw in software, so the frame rate on a real
GPU hasn't been measured. A shrew's swing and plumpness are measured by running its shader on the CPU.
No function is proved to return, or never to panic.

## Where the brief was silent

- The hawk is only a shadow, and no shrew dies. One that trips hides for twice as long, and is warier
  afterward. One whose belly is empty sweeps less, and values food more.
- A shrew remembers how many heaps it clambered over on a stretch, but not where, and counts that
  stretch as slower. If it's scared partway along, it goes by what it has just seen of the part behind
  it, and takes any that it hasn't yet met to be ahead.
- A shrew loses heart after sweeping 45 leaves on one walk, and clambers over the rest. On a path that
  it's opening it allows 2 more for each step, and it then knows that path, leaves and all.
- No leaf is let go over a heap that's six deep, so a long shake in one place thins out.
- Taps that are made while the wood is paused all take effect when it runs again. Ants are handed over
  at once, and eaten when it runs again.
- A shrew that's offered ants on a walk stops where it is, since it can't sweep and eat at once. It
  breaks off any flick, and takes up the same walk when the handful is gone. One that comes out of
  cover with a handful eats it on its doorstep.
- A shrew that's no longer watched keeps its handful, and goes on eating it in the open, since
  watching never changes what a shrew does.
- The bottom leaf of a deep heap may rot, and a tree then grows a new one. Otherwise the trees would
  soon be bare. Rot never clears a path.
- When the wood is made, a shrew has already opened most of the stretches that it wants, and has left
  stray leaves on its paths: the less fussy it is, the more. Its books still begin empty.
- The average belly is a percentage of a full one. Each share is rounded by itself, so a card's five
  may not add up to just 100.
- A verdict's signs lie on the banks, so a buried stretch still has them. The rare stretch that's
  hemmed in by others has them on its floor, under any leaves. From far away they aren't drawn.
- In a small window the card shows one of its three parts at a time. While it's there the hint goes,
  and the summary folds until it's opened. "Offer ants" and the count are under Now.
- No control lies on another, in any window from 320 by 320 up. One that's over 760 wide has zoom
  buttons, and the toolbar moves left if they need the room. In one that's under 480 wide the card is
  always below the summary, whose last lines are cut off if it's opened and there's no room for them.
- In a wide window the toolbar and the hint move to the bottom left corner while there's a card, to
  keep off the watched territory. Framing that differently would change where the wild hawks fly.
- The lines on which a shrew could keep a path are fixed when the wood is made. It's the same wood at
  each visit. Each territory has at least a third more ants than a shrew needs if it never sweeps.

## The code

It's in site/src. The rules run on the CPU, at 30 ticks a second, and nothing in them draws.

| To read about | Start with |
|-|-|
| The leaves | litter.stet, then weather.stet |
| The way to cover | routes.stet, network.stet and escape.stet |
| A shrew's day | shrew.stet, then trip.stet, larder.stet and upkeep.stet |
| The books, and how they add up | books.stet, then standing.stet |
| What the claims about a shrew mean | promises.stet |
| The whole wood | woodland.stet, then plots.stet and territory.stet |
| The picture | draw/scene.stet. There are no images, since each shape is cut out by its shader |
| The page | app.stet, which passes input to world.stet. A tap goes on to choosing.stet. The panels are summary.stet and card.stet |

The page uses Stet's look, icons, dialog, tooltips, shortcuts and gestures, extra/data_table for "All
scares", and extra/zoomable's rules and buttons. It leaves out the `Zoomable` view, which takes every
drag for itself and zooms markup, where here a drag works a tool and the canvas is drawn afresh at each
scale. It leaves out widgets/tabs, whose arrow keys here move the camera wherever the focus is, so the
panels switch by the look's segmented buttons. The three bars of the last scare are a small chart with
nothing to sort or filter, so they aren't an extra/data_table.
