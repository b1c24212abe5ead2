# Reviews

## 2027-01-09, of 73e6bd1

### Bug

**A double click on "Take back Lantern Cairn" takes back Diver's Cairn too.**

- Input: in a new, paused lagoon, build with the diver at (90, 61) and (16, 44). At 1280 by 720 and 60 frames a second, open the logbook and double-click "Take back Lantern Cairn". `tab.double_click` shows it. So did presses 100 ms apart, begun 510 ms after the logbook opened, and 150 ms apart, begun after 420 ms. It depends on the timing: 100 ms apart after 600 ms, only one cairn went.
- Right: only Lantern Cairn goes. The ticket has the button "named for that cairn", and it read "Take back Lantern Cairn" at both presses.
- Seen: "You've taken back Lantern Cairn.", then "You've taken back Diver's Cairn.", and five shelters left. It can't be undone. In one run, Diver's Cairn had been lit for 30 days and then emptied of fish, and it lost its 1,475 units of coral and the fondness of 292 fish.
- At 667 by 375 the button stays under the pointer, so presses 300 ms apart also took both, though there its name had changed between them.

### For the owner to decide

- **U often refuses a month-old cairn** (README.md's open question), though the ticket wants those back. With four cairns built and the torch never lit, two fish had settled at the newest after 30 days with seeds 1, 5 and 6, of 1 to 8. That also keeps the older ones standing, even if they're empty.
- **The guide's "Hover in its school to empty it" doesn't say to switch the torch off,** as README.md does. For cairns lit for 30 days, at two places with four seeds, it took 2 to 11 days with the torch off, and 2 to 52 with it on. With seed 3, a cairn built from (90, 61) and lit for 60 days still had 3 fish after the diver had hovered in one spot for 150 more, with the torch on.
- **U does nothing and says nothing while the guide or the logbook is open.** The ticket has the page say why whenever U takes nothing back.
- **Presses of U are saved up while the GPU is lost.** With three cairns and the GPU gone for 20 seconds, three presses got no answer, and all three cairns went when it came back.
- **Messages lie over the guide** at 1024 by 768 and 375 by 700, as README.md says. They're clear of it at 1280 by 720.

### Also tried, with nothing wrong

- In Chromium: U after "Build a cairn" is disabled under the focus; U and Enter held down; a key or the pointer let go over a dialog or a button; 60 random steps; and pictures of a month-old lagoon with eight shelters, at three window sizes.
- Without the page: eight dives of about 250 days, with 1,500 random deeds each and 193 cairns taken back in all. The nutrients, the fish and the stones added up after every frame, each fish moved only to a shelter that it remembered, and a refusal changed no store, mind or shelter. Two lagoons left alone for 1,000 days kept their three reefs.
- No real GPU or phone was tried.

### What's called proved

In a copy, `stet prove` still passed with each of these slips, so README.md now says that they aren't proved:

- U switches the torch off, and a refused U takes the torch down and builds a cairn.
- Every cairn is refused as too near.
- No fish ever counts as frightened.
- The day turns at noon, so memory and fondness fade after the fish have chosen.
- A plain function in lagoon.stet, called on every frame, moves Lone Rock.
