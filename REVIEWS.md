# Reviews

## 2027-01-09, of a28462f

I read the rules, the claims and the page's code, and tried the page in Chromium with a mouse, keys and
touch, in windows from 1 by 1 to 3000 by 20, and with random steps. Outside the browser I ran the page's
wood alone for two hours, and for 30 minutes of hard shakes, hawks and offers of ants, with 18,232
bolts. Nothing panicked, no leaf was lost, no shrew stuck or jumped, the books balanced, and none gained
more than a mouthful in a tick. I found no bug in the wood's rules, and three small ones in the controls.

### Bugs

1. **A tap on a shrew's own path can watch its neighbor.**
   - Input: open the page at 1280 by 800, and press `P` at once, and then `3`. Tap (676, 449), which is
     the nest at the tip of the lowest branch of Tatu, the middle shrew. No shrew is drawn there.
   - Right: Tatu's card. A test in world.tests gives the rule: "a tap chooses the shrew that it's on, or
     else the one whose territory it's in".
   - Seen: the card of "Pili, the steady one". As the wood opens, a tap would choose a neighbor at 630
     of the junctions that shrews' paths reach, in 559 of the 2,057 territories. A tap on a shrew's body
     chose the right one for all 2,057.

2. **On a tablet, or a phone on its side, Help covers "Zoom in".**
   - Input: open the page on a touch screen of 768 by 1024, and tap the middle of "Zoom in".
   - Right: the tap reaches that button. No control should lie on another.
   - Seen: the toolbar hides the whole button, and the tap hits Help. Of its 32 pixels, 22 are covered at
     800 wide, 17 at 810, 12 at 820, 30 at 901 and 23 at 915 by 412. With a mouse there's no overlap.

3. **Moving with two fingers or the right button drops a held hawk.**
   - Input: at 1280 by 800, press `W`, wait 2 seconds, and hold `H`. After 3 seconds, move the view by
     20 pixels with two fingers, or press the right button. Keep `H` down for 20 seconds more.
   - Right: the hawk stays overhead, and Tatu goes on hiding, as it does if the arrow keys are used. Help
     says: "To move, use the arrow keys, the right button or two fingers. Hold S or H to keep the leaves
     or the hawk over the middle as you go."
   - Seen: the hawk leaves with `H` still down, and Tatu is out, "Opening a new path".

### For the owner to decide

- **A shrew can run away from the plant that it's under.** One that's opening a path always turns back,
  since it doesn't yet remember that path. In the page's wood, left alone, shrew 1502 is one step from
  cover at tick 8,207, and would run 412 steps the other way. Should it dive in?
- **Watching a shrew does change its life,** though README.md says that it never does. Watching moves
  the camera, and wild hawks only cross the window. At 1280 by 800, with no other input, Tatu has 3 clean
  runs of 5 after five minutes, but none of 5 if it's watched from the start. And only 34 of the 2,057
  shrews have had any run by then, so "All scares" and the map tell only of those near the window.
- **Zooming out may stop short of "the whole wood",** since the wood always fills the window. All the way
  out, 639 of the 2,057 territories are in view at 390 by 740, and 1,934 at 1280 by 800.
- **Panels cover the watched territory at sizes that the ticket didn't name.** After `W`, the card hides
  the top of Tatu's loop at 740 by 390, the summary hides its top nest at 768 by 1024, and the toolbar
  hides its lowest nest at 1000 by 700.
- **Only one tool works at a time.** A tap of `S` while `H` is held sends the hawk away.

### What's called proved

In a copy, I made these four slips at once, and all 176 claims were still proved. So README.md can
only call these rules tested.

- A shrew can eat at a junction that has no nest, and each mouthful costs a nest two.
- An offer also goes to a second shrew.
- A stretch that has just been opened gets no trial.
- A stretch that's "Worth it" is called "Too costly".

## 2027-01-09, of 83baea8

I looked where the review above didn't: at what the panels tell a viewer over time, and at doing one
thing before the last has ended. In Chromium I tried second hawks, zooming during a glide, letting go of
a drag over the card, keys in Help and with Caps Lock, a hidden tab, losing the GPU with a key held, and
dense and 4K screens. Outside the browser I ran the page's wood alone for eight hours, for hours after
shakes, and through a 20-minute drag of the shake. The built page gave the same figures for the first
30 minutes alone. Looking every ten minutes of the eight hours, fussy shrews kept their 20-point lead,
and at most 19 were starving. Each territory has its own plot on the map of records, and as the wood
opens, each fits a phone's close-up. I found no bug in the wood's rules, and one small one in the camera.

### Bugs

1. **"Zoom in" just after choosing a shrew closes in on its neighbors.**
   - Input: open the page at 1280 by 800, press `P` at once, click "Show all", wait 2 seconds, and press
     `3`. Tap (1100, 600), and click "Zoom in" 0.4 seconds later.
   - Right: a closer view of the shrew that was chosen, as there is if the click comes 2 seconds later.
     Both steps ask to see it more closely.
   - Seen: the card is of "Tatu, the fussy one", and speaks of its blue line, but the view stops on other
     shrews, with none of Tatu's territory in it. After 0.5 seconds, Tatu is half off the right edge.

### For the owner to decide

- **A hawk that makes no shrew run wipes the last scare.** On a touch screen of 390 by 740, choose the
  hawk, tap the middle, and tap it again 4 seconds later, while the shrews still hide. "4 ran clean, 4
  tripped" becomes "No runs to count yet.", and is still that 45 seconds later, though "All scares" has
  the 8 runs. Should the figures stay until there's a new run?
- **A shrew can trip when it's already under its plant, where the leaf and the burst are hidden.** At
  1280 by 800, wait 16 seconds, pause, and watch the shrew at (1074, 420). Kito, a fussy one, is "Hiding
  after 1 stumble", and its run is red along a path with no leaf on it. In 30 minutes zoomed all the way
  out, 229 of 2,917 tripped runs were like that. Should a leaf under cover count?
- **Sweeping costs little food once the wood has settled.** Left alone for 30 minutes, "All scares" has
  fussy shrews sweeping 6% of the time and 92% full, and easygoing ones 5% and 98%. SPEC.md calls feeding
  time precious, and README.md calls fussy shrews lean, but both tempers are nearly as plump as can be.
- **Left alone, "All scares" has steady shrews running cleaner than fussy ones.** At 1280 by 800 it's 96
  of 120 against 96 of 128 after 30 minutes, and 85% against 78% after eight hours. The runs are those of
  the few shrews near the window, as the review above found, so waiting doesn't even it out.
- **Ants make up for a shake for only two minutes.** Press `W`, wait 2 seconds, and hold `S` for 10. Five
  minutes later, offer ants four times, 10 seconds apart. Tatu is 84% full at minute 6 and 24% at minute
  8, and at each minute from then to minute 33 it's under 30%.
- **Shrews often take back a decision.** In 30 minutes left alone, 8,102 stretches were given up, and
  1,007 of them were open again within a minute, one after 6 seconds. Shrew 1191 gave up the same one
  ten times.
