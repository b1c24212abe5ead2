# The School Feeds Its Shelter

A lagoon in the browser, drawn by WebGPU. By day, 420 yellow snappers pack among the coral. At dusk they file out to hunt alone over the seagrass, and at dawn each chooses a shelter and brings its meal home. Coral that's fed grows and makes room for more fish, and coral that isn't wears away. A barracuda calls every few days.

You are a diver, and over a month or two you can grow a new reef.

- **Hang the torch** on a shelter, and keep clear. Night by night, hunters grow fond of that shelter, and some move in. This is the gentle way.
- **Swim** by pressing or dragging on the water, or with the arrow keys. A school parts around you, and if you stay, its fish start to look for a calmer home. That's quicker, and it ruins their reef.
- **Carry the lit torch** at night. Hunters follow it, and grow fond of each shelter that you lead them past.
- **Build a cairn,** as a new place to shelter. You have stones for four.
- **Take back the newest cairn** with U, or from the logbook, if no fish lives there. No fish is ever turned out, so to empty a cairn, switch the torch off and hover in its school for some days.
- **Tag a fish** to see how it will rate each shelter at dawn, and whether it will move.
- **Set the pace,** from a day in 80 seconds to a month in 100. The logbook charts where the fish have sheltered, and the guide lists the keys.

Nothing is saved, so a reload starts a new lagoon. While a cairn is standing, and from day 7 on, the page has the browser ask before it's reloaded, closed or left. A browser may skip that question, as some phones do, or if the viewer has never touched the page.

    stet run     # serves it at http://127.0.0.1:8080
    stet test    # takes a few minutes, since the page's tests draw in software; --scripts adds site/test
    stet prove

## The rules

Each rule says what's proved of it and what's only tested. The gaps that several share are under "Where the proofs stop".

**Nutrients move between meadow, fish, water and coral in whole units, without loss.** These are proved:

- The four always add up to 35,000 units. Each move takes exactly one unit from one store, adds it to one other, and changes nothing else.
- A unit goes only from water to meadow, from meadow to fish, from fish to coral, or from any of those back to the water. Such a move is refused only if one store is empty or the other is full.
- Only a fish that's hunting or following the torch bites. A bite takes one unit from the patch under it, unless that's bare or the fish is full.

A fish that follows the torch eats from the patch under it, however high it swims. That's only tested, as are which patch is under a fish and that every fish gets to bite.

**Coral grows only from nutrients delivered to it.** These are proved:

- A coral gains a unit only when one leaves a fish's belly for that very coral. That goes for the first three reefs too, which are carried in before the first frame.
- After the first frame, a fish feeds only its own home's coral, and only while it's resting in the school there and isn't frightened.
- A coral stops at 10,500 units, and refuses any more.
- A new cairn has no coral and no alarm, no fish lives there, and none remembers it.

How far a school reaches is only tested. So is that a resting fish does give up its meal, and how much of it drifts away.

**A fish changes shelters only for one that it has seen and currently rates higher.** These are proved:

- A fish chooses once each time that it comes in from hunting, and at no other time. No other fish moves with it.
- It moves only to a shelter that it remembers, and rates above its home at that moment.
- When it chooses, it does move if such a shelter leads by more than its loyalty, and then to the best that it remembers. Ties are settled in a fixed order, with the cairns last.
- Loyalty grows by 3 a day up to 30, and starts again from 0 after a move.
- No fish sees or eats for another.
- Fish start with no memories. When they look about, each notices just the shelters that are within its sight, and nothing else adds to a memory. A fish forgets a shelter on the seventh dawn after it last saw it, or at once if the shelter is taken back.
- A rating comes from the shelter's present coral, its present alarm, the true number of other fish there and the fish's fondness for it. More coral never lowers it, and more alarm always does. Other things being equal, a fish prefers a shelter with room for it to one without, and on a reef it prefers more neighbors, up to 20.
- A shelter's alarm rises only while more than one in 25 of its fish are frightened at home there. It falls each day, by no more than about half.

It's only tested that every fish comes in each dawn and at no other time, that fish keep looking about as they swim, and that a fright does raise the alarm, in a school of any size. So are how far a fish can see, how near it has to be to count as at home, how much room a coral makes, and the rating's exact weights.

**Fish grow fond of a shelter that they see by torchlight.** Each fish has a fondness for each shelter, from 0 to 70, which is added to its rating. These are proved:

- It starts at 0, and grows only when the fish sees the shelter while following the shining torch. If the torch is hanging, that has to be the shelter that it hangs on.
- The first such sight of each shelter in a night adds 30, up to 70, even for its home. Later ones add nothing.
- It falls by 10 each dawn, down to 0. Nothing else lowers it while the shelter stands, not even a move.
- A fish has no fondness for a shelter that it has forgotten.

Which fish follow the torch, and for how long, is only tested.

**The torch is either in the diver's hand or hanging on one shelter.** The diver is on a rock within 8 units of the middle of its foot, in a straight line in the picture. These are proved:

- A diver who's on a rock can always hang the torch. It goes on that rock, or of two on the nearer, or on the older if they tie.
- The torch can always be taken from a rock that the diver is on.

Anywhere else, it's hung on the nearest of the shelters that would get a cairn refused, going by the middle of each rock. It can also be taken back from as near to its shelter, even if another is nearer. Hanging it switches it on. The switch works wherever it is, and taking it back leaves the switch alone.

A hung torch draws hunters from 30 units, and frightens none. Each circles it for about three seconds, and then ignores it until the next night, even if it's hung somewhere else. They still follow it if it's taken down. A fish that the diver keeps from the light gives up within 15 seconds. It's proved that hanging or taking the torch changes no store and no fish's mind, and the rest of these two paragraphs is only tested, as is what the page says to H.

The torch is drawn in front of its coral and its school. A label slides up to clear the toolbar, but stops below where its own torch would hang, so in a very low window the toolbar can still cut into it. It steps aside for a torch on another shelter. On a touch screen the toolbar's buttons are 44 pixels high, and it makes room for them downward, so it reaches no higher or wider than with a mouse.

**Only the newest standing cairn is ever taken back, and never one of the first five shelters.** These are proved:

- It can be taken back at any hour and from anywhere, unless it's home to a fish, even one that's out hunting. No fish changes its home.
- The cairns that are standing and those that there are still stones for always make four. The next one takes the name of the one that was taken back.
- When nothing is taken back, nothing in the lagoon changes. That's proved of the refusal itself, but not of the page's code around it.
- The cairn's coral goes into the water, and no other coral changes. Every fish forgets the cairn at once, along with any fondness for it, and its alarm is gone. So the next cairn inherits only the name.
- A torch that hangs on it returns to the diver's hand.
- A press of the logbook's button carries a cairn with it, and can take back no other, however late it's carried out.

These are only tested:

- U and the logbook's button ask for a cairn back, and do nothing more. So the torch's switch stays as it was, and a refusal leaves the torch and the shelters where they are.
- The cairn that a press carries is the one that the button named as it went down. If that's no longer the newest, the press does nothing and says nothing. The same goes for one that begins within half a real second of a press that took a cairn, so a double click takes only one. U takes one for each press, however quick.
- Otherwise, the page says how it went.
- A cairn can be built on open seabed, whether its stones are new or were taken back.
- The grass grows back, a barracuda that was to visit the cairn swims off, and the news says no more about it. The logbook's chart keeps the days that fish spent there, in gray.

**The tag card shows a fish's next choice.** Each rating has today's coral and company, and the alarm and the fondness as they will be when the fish next chooses. During dawn, for a fish that's still out, those are the present ones. A fondness above 0 is also shown by itself, as "fond +20". A shelter that it will have forgotten by then comes last, with no rating, but its home always has one. Of two shelters that lead by as much, a fish takes the one that its card lists first.

The card doesn't guess what the other fish will do. They choose one at a time, so those that come in earlier can take the room or change the company. With a diver in Old Thicket for a month, about half of the moves that cards forecast late at night take place. Nor does the card foresee what the fish has yet to see, a visit to the torch that it has yet to make, a new disturbance, or coral that grows or wears away.

It's proved that if nothing changes but the day, the forecast comes true: the fish has those ratings and that loyalty, and goes where they said. It's only tested that the card looks ahead to the right dawn, and that it lists and words that forecast rightly.

**In the logbook, a shelter is known to each fish that lives there or remembers it.** It's proved that each of those counts once, so a shelter is never known to fewer fish than live there. "Fond" is proved to count just the fish that now have any fondness for it. That the table shows these counts is only tested.

Reading a card or the logbook changes nothing, since the code that works out their figures can only read the lagoon.

### Where the proofs stop

No proof covers these:

- **The clock.** The proofs count days, and not hours. That a day turns at dawn, before any fish chooses, is only tested, and so is its length.
- **Swimming and fright.** The proofs take each fish's position, and whether it's frightened, as they find them.
- **The controls, the panels and the picture.** That includes passing the torch's switch on to the lagoon.
- **The rates of growth.**

Nutrients and the fish's minds (their homes, loyalty, memories and fondness) are guarded across the whole page, and so are the alarms:

- Only code in site/src/rules can change them, and no other code can swap them for a copy or a fresh set.
- Once the lagoon is stocked, they change only as time runs (`Lagoon.run`) or a cairn is taken back (`Lagoon.take_back_cairn`). Those claims are in play.stet.
- No method of the Lagoon changes one without calling the rule for that very change. The top of app.stet lists the few functions that may call each rule. Each has a claim about when it does, apart from the one that stocks the lagoon.

The shelters are guarded less. It's proved that none of the Lagoon's methods moves, renames or removes one, apart from taking back a cairn. But a plain function that's added to lagoon.stet could.

New code could also feed a coral against the rules in two places, though it would have to keep the totals right:

- The first stocking. A test checks the size of each reef.
- A Lagoon method that adds to a gift that a fish was making anyway. Each gift is proved to be no more than that fish loses, but a whole frame's total is only tested, in generated dives.

### What the tests try

Tests run the daily round, and generated dives at every pace and at three frame rates. They show that left alone for two months the lagoon keeps its three reefs and grows no other, while a diver can grow one in that time. Those two try two seeds each, and with others the barracuda can start a small colony by itself. With the same two seeds, a torch that's left hanging for two months grows a reef at each of three places, ruins none, and the new reef lasts two more months without it. A cairn in the far left corner has the least to spare, with about 2,300 units. A torch that's left on for a year can wear an old reef away, so the guide advises switching it off, which is tested on Lone Rock with one seed. The guide's way to empty a cairn is tested on four that have been lit for 90 days, and takes under two weeks on each. Other tests keep the diver in the picture in windows of any shape from 0.3 to 5 times as wide as they're high. The page's tests look in the picture for each kind of thing in it, and read back the labels, the figures, the news and the logbook. They also leave the page in three ways, to see when it asks first. With a mouse and with a touch screen, they compare the toolbar's reach in 70 windows, and open the logbook and the guide in low and narrow ones. A script compares screenshots, to show that no label shows through the tag card. The page has only been run on Chromium's software GPU, so its frame rate on a real one hasn't been measured.

## Limits

- The diver's keys do nothing while the guide or the logbook is open. A press of U while the GPU is lost takes effect when it's back.
- Shortcuts go by the letter, so T's key does nothing on a Russian layout.
- A reef in the far left corner can waste away once its torch is off.
- In small windows, messages can cover the guide, the logbook or the tag card. On an upright phone, the diver starts under the nutrients' panel, and at 320 pixels wide the logbook's button covers the title's end.

## The code

It's all in site/src.

- **rules/** has the ledger of nutrients, the rating of a shelter, and each fish's home and memory, all in whole numbers.
- **life/** moves the fish, the diver and the barracuda, and grows the meadow. Start with lagoon.stet, which also has the claims about when each rule is applied.
- **art/** draws it, starting from scene.stet. There are no images, since each shape is cut out of a quad by its shader.
- **panels/** has what's laid over the picture. play.stet runs the frames, keyboard.stet reads the keys, and dive.stet joins the controls to the lagoon.

The logbook and the guide open at their tops, with the focus on the title. In a window over 1,150 pixels wide, messages move aside for the guide. A narrower one has no room beside it, so they lie over its foot, or over the logbook's top, for their few seconds.

The page uses Stet's look, icons, data table, dialogs, toasts, tooltips and shortcuts. It leaves out extra/zoomable, which pans a picture by dragging, because here a drag steers the diver and the camera follows. Stet has no part for charts, so the logbook's is plain SVG.
