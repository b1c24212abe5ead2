# Reviews

The three bugs below have since been fixed, as have the guide's advice on emptying a cairn and the logbook's opening at its foot. The owner has settled that U refuses while a fish lives at the cairn.

## 2027-01-09, of 73e6bd1

### Bug

**A double click on "Take back Lantern Cairn" takes back Diver's Cairn too.**

- Input: in a new, paused lagoon, build with the diver at (90, 61) and (16, 44). At 1280 by 720 and 60 frames a second, open the logbook and double-click "Take back Lantern Cairn". `tab.double_click` shows it. So did presses 100 ms apart, begun 510 ms after the logbook opened, and 150 ms apart, begun after 420 ms. It depends on the timing: 100 ms apart after 600 ms, only one cairn went.
- Right: only Lantern Cairn goes. The ticket has the button "named for that cairn", and it read "Take back Lantern Cairn" at both presses.
- Seen: "You've taken back Lantern Cairn.", then "You've taken back Diver's Cairn.", and five shelters left. It can't be undone. In one run, Diver's Cairn had been lit for 30 days and then emptied of fish, and it lost its 1,475 units of coral and the fondness of 292 fish.
- At 667 by 375 the button stays under the pointer, so presses 300 ms apart also took both, though there its name had changed between them.

### For the owner to decide

- **U often refuses a month-old cairn** (README.md's open question), though the ticket wants those back. With four cairns built and the torch never lit, two fish had settled at the newest after 30 days with seeds 1, 5 and 6, of 1 to 8. That also keeps the older ones standing, even if they're empty.
- **The guide's "Hover in its school to empty it" doesn't say to switch the torch off,** as README.md does. For cairns lit for 30 days, at two places with four seeds, it took 2 to 11 days with the torch off, and 2 to 52 with it on. With seed 3, a cairn built from (90, 61) and lit for 60 days still had 3 fish after the diver had hovered in one spot for 150 more, with the torch on.
- **U does nothing and says nothing while the guide or the logbook is open.** The ticket has the page say why whenever U takes nothing back.
- **Presses of U are saved up while the GPU is lost.** With three cairns and the GPU gone for 20 seconds, three presses got no answer, and all three cairns went when it came back.
- **Messages lie over the guide** at 1024 by 768 and 375 by 700, as README.md says. They're clear of it at 1280 by 720.

### Also tried, with nothing wrong

- In Chromium: U after "Build a cairn" is disabled under the focus; U and Enter held down; a key or the pointer let go over a dialog or a button; 60 random steps; and pictures of a month-old lagoon with eight shelters, at three window sizes.
- Without the page: eight dives of about 250 days, with 1,500 random deeds each and 193 cairns taken back in all. The nutrients, the fish and the stones added up after every frame, each fish moved only to a shelter that it remembered, and a refusal changed no store, mind or shelter. Two lagoons left alone for 1,000 days kept their three reefs.
- No real GPU or phone was tried.

### What's called proved

In a copy, `stet prove` still passed with each of these slips, so README.md now says that they aren't proved:

- U switches the torch off, and a refused U takes the torch down and builds a cairn.
- Every cairn is refused as too near.
- No fish ever counts as frightened.
- The day turns at noon, so memory and fondness fade after the fish have chosen.
- A plain function in lagoon.stet, called on every frame, moves Lone Rock.

## 2027-01-09, of 025863b

A second review of the same code. It looked at the torch, touch screens, the paces, and the built page in real time. The bug above hasn't been fixed.

### Bugs

**1. With the diver right on a rock, H says to swim nearer, or hangs the torch on another shelter.**

- Input: in a new, paused lagoon, press on the foot of Far Rock, at (62, 53), which is pixel (397, 339) at 1280 by 720. Wait for the diver, who comes to lie across the rock, and press H. Or build a cairn with the diver at (38, 51), press on that cairn, at (38, 62), and press H.
- Right: the torch hangs on the rock that the diver is on. The guide says "Swim near to hang it", and in the picture the diver can get no nearer. The program does keep the letter of README.md's rule, since a cairn can be built from (62, 53) too.
- Seen: on Far Rock, "Swim nearer to a shelter to hang your torch." On the cairn, "Your torch is hanging on Old Thicket.", whose rock is 30 units away in the picture. A press on Far Rock's label, at (62, 59), also gives the torch to Old Thicket.
- Taking it back fails in the same way. Hang it from (62, 42) and swim to (62, 53), and H says "Your torch is on Far Rock. Swim back for it."
- "Swim nearer" also came on cairns built from (16, 44), (175, 44) and (90, 57). It works from (62, 52), and on a cairn built from (90, 61).

**2. On a touch screen, the toolbar cuts through the labels' figures.**

- Input: call `tab.add_touch_screen()` before the visit, and look at a new lagoon at 844 by 390, as on a phone turned sideways. It's the same on a tablet, at 1024 by 768.
- Right: the labels are clear of the toolbar, as they are at both sizes with a mouse. README.md says that "a label slides up to clear the toolbar", except in a very low window, and the torch's ticket asked for that mend and for it all to fit on a phone.
- Seen: at 844 by 390, the toolbar covers 9 of the 24 pixels of Old Thicket's, Rose Garden's and Lone Rock's labels, which is most of the line "170 fish, room for 177". At 1024 by 768, with a reef on Lone Rock and the diver in Old Thicket, it cuts through "83 fish, room for 54" and "disturbed". It also covered 9 pixels at 800 by 450, 932 by 430 and 1024 by 600, and at 1280 by 720 once Lone Rock was a reef.

### For the owner to decide

- **A reef in the far left corner can waste away if the guide is followed.** Hang the torch on a cairn built from (16, 44), and switch it off at 2,000 units. After 180 more days, seeds 2, 3 and 5 of 1 to 10 had 595, 609 and 402 units, and three more had under 2,000. At six other places, with five seeds, 29 of 30 kept 2,000 or more. The guide warns only of leaving the torch on.
- **Messages cover the tag card on a phone.** At 375 by 667, one message hides the end of the card's forecast. At 667 by 375, three hide nearly the whole card.
- **On a touch screen, the logbook opens scrolled to its foot.** With nine shelters, most of the chart is out of view at 375 by 700. At 667 by 375 the chart and the columns' names are, even with five.
- **On an upright phone, the diver starts half hidden** by the nutrients' panel, at 375 by 667 with a touch screen. At 320 by 568 it's wholly under the panel, and the logbook's button covers the end of the title.
- **T does nothing on a Russian keyboard layout.** I didn't try the other letters.

### Also tried, with nothing wrong

- The built page in Chromium, in real time: Caps Lock; Enter held on "Take back"; both mouse buttons at once; a key or the pointer let go under a dialog; a destroyed GPU device; a reload that's refused twice; the logbook sorted while months go by; and 60 days at the fastest pace, in which the script's heap stayed at 5 to 6 MB.
- Without the page: 15 days with a hung torch, hovering or not, came out alike at all three paces and at 20 and 144 frames a second. A lit torch that's held still for 180 days, at three places, ruined no reef. Nor did following the guide, in any of the runs above.
- The touch screen was Chromium's emulation. No real GPU or phone was tried.
