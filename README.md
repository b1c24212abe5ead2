# The School Feeds Its Shelter

This is a lagoon to watch and to play in, drawn in the browser by WebGPU. It shows how fish build their own shelter. By day, 420 yellow snappers pack among the coral. At dusk they file out to hunt over the seagrass, and at dawn each chooses a shelter and brings its meal home. Coral that's fed grows and makes room for more fish, and coral that isn't wears away. A barracuda calls every few days. You are a diver, and in a month or two of the lagoon's time you can grow a new reef.

## Grow a first reef

Start the page from the project's top, and open http://127.0.0.1:8080 in a wide window of a browser that has WebGPU.

    stet run

1. Press on Lone Rock, the bare rock just above the toolbar, and wait for the diver to swim there.
2. Press H. The page says "Your torch is hanging on Lone Rock."
3. Press on the open water near the top, so that the diver frightens no fish.
4. Press 3 to let months go by. Hunters circle the torch each night, and some move in. The page soon says "Lone Rock has its first coral."
5. After two or three minutes, it says "Lone Rock has grown into a reef!" Press T to switch the torch off, since a torch that's left on for a year can wear an old reef away.

You can also swim by dragging or with the arrow keys, and set the pace from a day in 80 seconds to a month in 100. Hovering in a school drives its fish to a calmer home, which is quicker than the torch but ruins their reef. C builds a cairn as a new shelter, and U takes it back. To empty it first, switch the torch off and hover in its school for some days. Press ? for the guide, which lists the other keys.

## The rules

The first three are SPEC.md's. A proof covers every input, and a test only the cases that it tries.

### 1. Nutrients move in whole units, without loss

These are proved:

- The meadow, the fish, the coral and the water always hold 35,000 units in all. Each move takes exactly one unit from one store and adds it to one other.
- A unit goes only from water to meadow, from meadow to fish, from fish to coral, or from any of those back to the water. Such a move is refused only if one store is empty or the other is full.
- Only a fish that's hunting or following the torch bites. A bite takes one unit from the patch under it, unless that's bare or the fish is full.

It's only tested which patch is under a fish, however high it swims, and that every fish gets to bite, even one that follows the torch.

### 2. Coral grows only from nutrients delivered to it

These are proved:

- A coral gains a unit only when one leaves a fish's belly for that very coral. Even the first three reefs are carried in that way, before the first frame.
- After that, a fish feeds only its own home's coral, and only while it's resting in the school there and isn't frightened.
- A coral stops at 10,500 units.

It's only tested how far a school reaches, that a resting fish does give up its meal, and how much of that drifts away.

### 3. A fish changes shelters only for one that it has seen and rates higher

These are proved:

- A fish chooses once each time that it comes in from hunting, and at no other time. Each sees, eats and chooses for itself alone.
- When it chooses, it moves just if a shelter that it remembers leads its home by more than its loyalty, and then to the best that it remembers. Ties are settled in a fixed order, with the cairns last.
- Loyalty grows by 3 a day up to 30, and starts again from 0 after a move.
- Fish start with no memories. When they look about, each notices just the shelters within its sight, and nothing else adds to a memory. It forgets a standing shelter on the seventh dawn after it last saw it.
- A rating comes from the shelter's present coral and alarm, the true number of other fish there, and the fish's fondness for it. More coral never lowers it, and more alarm always does. Other things being equal, a fish prefers a shelter with room for it, and on a reef it prefers more neighbors, up to 20.
- A shelter's alarm rises only while more than one in 25 of its fish are frightened at home there. It falls each day, by no more than about half.

It's only tested that every fish comes in each dawn and at no other time, that it keeps looking about, and that a fright does raise the alarm in a school of any size. So are how far it sees, how near counts as at home, how much room a coral makes, and the rating's weights.

### Fish grow fond of a shelter that they see by torchlight

These are proved:

- A fondness starts at 0, and grows only when the fish sees the shelter while following the shining torch. If the torch is hanging, that has to be the shelter that it hangs on.
- The first such sight of each shelter in a night adds 30, up to 70, even for the fish's home. Later ones add nothing.
- While the shelter stands, only the dawn lowers it, by 10 each time. A fish has no fondness for a shelter that it has forgotten.

These are only tested:

- At night, a held torch draws hunters from 18 units. A hung one draws them from 30, and frightens none.
- Each circles a hung torch for about three seconds, and then ignores it until the next night, wherever it's hung. They still follow it if it's taken down.
- A fish that the diver keeps from a hung torch gives up within 15 seconds.

### The torch is in the diver's hand or hangs on one shelter

The diver is on a rock within 8 units of the middle of its foot, in a straight line in the picture. These are proved:

- A diver who's on a rock can always hang the torch. It goes on that rock, or of two on the nearer, or on the older if they tie.
- The torch can always be taken from a rock that the diver is on.

These are only tested:

- Anywhere else, it's hung on the nearest of the shelters that would get a cairn refused, going by the middle of each rock. It can be taken from as near to its shelter, even if another is nearer.
- Hanging it switches it on. Otherwise only its switch turns it on or off, and that works wherever it is.
- The page says how each press of H went.

### Only the newest cairn is taken back

These are proved:

- The cairns that are standing and those that there are still stones for always make four. The first five shelters are never taken back.
- The newest cairn can be taken back at any hour and from anywhere, unless it's home to a fish, even one that's out hunting. The lagoon then refuses, and does nothing else.
- Its coral, and no other's, goes into the water. A torch that hangs on it returns to the diver's hand.
- Every fish forgets it at once. A new cairn takes its name, but has no coral and no alarm, and no fish lives there, remembers it or is fond of it.
- A click on the logbook's button carries a cairn with it, and can take back no other, however late it's carried out.

These are only tested:

- A cairn can be built on open seabed, whether its stones are new or were taken back.
- A click carries the cairn that the button named as it went down. It's ignored if that's no longer the newest, or if it begins within half a real second of a click that took a cairn. U takes one for each press, however quick.
- For U, or a click that isn't ignored, the page asks for the cairn back, says how it went and does no more.
- Once a cairn is gone, the grass grows back, a barracuda that was to visit it swims off, and the news says no more about it. The logbook's chart keeps the days that fish spent there, in gray.

### The tag card shows a fish's next choice

It's proved that if nothing changes but the day, the forecast behind the card comes true. The fish has those ratings and that loyalty, and goes where they said.

These are only tested:

- The card looks ahead to the right dawn, and words that forecast rightly.
- Each rating has today's coral and company, and the alarm and the fondness as they will be when the fish next chooses. During dawn, for a fish that's still out, those are the present ones.
- A fondness above 0 is also shown by itself, as "fond +20".
- A shelter that the fish will have forgotten by then comes last, with no rating, but its home always has one. Of two that lead by as much, the fish takes the one that's listed first.

The card doesn't foresee a new sight, a visit to the torch, a disturbance, a change in the coral, or the fish that come in earlier and take the room. With a diver in Old Thicket for a month, about half of the moves that it forecasts late at night take place.

### The logbook counts the fish that know each shelter

It's proved that "Known to" counts each fish that lives there or remembers it, once, and that "Fond" counts those with any fondness for it. It's only tested that the table shows those counts, and that the chart begins on day 2 and keeps 180 days.

### Nothing is saved

A reload starts a new lagoon. While a cairn is standing, and from day 7 on, the page has the browser ask before it's reloaded, closed or left, which is only tested. A browser may skip that question, as some phones do, or if the viewer has never touched the page.

## The layout

These are only tested:

- The diver stays in the picture in windows from 0.3 to 5 times as wide as they're high.
- The torch is drawn in front of its coral and its school. A label steps aside for a torch on another shelter, and none shows through the tag card.
- A label slides up to clear the toolbar, but stops below where its own torch would hang. So in a very low window, the toolbar can still cut into it.
- On a touch screen, the toolbar's buttons are 44 pixels high, and it reaches no higher or wider than with a mouse.
- The logbook and the guide open at their tops, with the focus on the title. In a window over 1,150 pixels wide, messages move aside for the guide.

## Limits

- The diver's keys do nothing while the guide or the logbook is open. A press of U while the GPU is lost takes effect when it's back.
- Shortcuts go by the letter, so T's key does nothing on a Russian layout.
- A reef in the far left corner can waste away once its torch is off.
- In small windows, messages can cover the guide, the logbook or the tag card. On an upright phone, the diver starts under the nutrients' panel, and at 320 pixels wide the logbook's button covers the title's end.
- The page has only been run on Chromium's software GPU, so its frame rate on a real one hasn't been measured.

## How it's checked

    stet prove
    stet test --scripts    # slow, since the page's tests draw in software

It's proved across the whole page that only code in site/src/rules changes the nutrients, the alarms or a fish's mind, and that no other code swaps them for a copy or a fresh set. Once the lagoon is stocked, they change only as time runs or a cairn is taken back. No method of the Lagoon changes one without calling the rule for that change. The top of app.stet lists the few functions that may call each rule, and each has a claim about when it does, apart from the one that stocks the lagoon.

The proofs have these gaps:

- They count days, and not hours. The length of a day is only tested, as is that it turns at dawn, before any fish chooses.
- They take each fish's position and fright as they find them. They don't cover the rates of growth, the controls, the panels or the picture.
- None of the Lagoon's methods can move, rename or remove a shelter, apart from taking back a cairn, but a plain function in lagoon.stet or its parts could.
- New code could feed a coral against the rules in the first stocking, or by adding to a gift that a fish was making anyway. Tests check the first reefs' sizes, and each frame's gifts in generated dives.

The tests run generated dives at every pace, follow the steps for a first reef, and read back the picture and the panels. With a few seeds each, they also show these:

- Left alone for two months, the lagoon keeps its three reefs and grows no other. With other seeds, the barracuda can start a small colony.
- In two months, a hovering diver grows a reef. So does a hung torch, which ruins no other, and that reef lasts two more months without it.
- The guide's way to empty a cairn takes under two weeks.

## The code

It's all in site/src.

- **rules/** has the ledger of nutrients, the rating of a shelter, and each fish's home and memory, all in whole numbers.
- **life/** moves the fish, the diver and the barracuda, and grows the meadow. Start with lagoon.stet, which follows one step of time and says which claims guard which rule. The diver's deeds are in torch.stet and cairns.stet.
- **art/** draws it, starting from scene.stet. There are no images, since each shape is cut out of a quad by its shader.
- **panels/** has what's laid over the picture. play.stet runs the frames, keyboard.stet reads the keys, and dive.stet joins the controls to the lagoon.
- **page/** has the page's tests, with a file for each subject. Other tests are beside their code, and life/staging.tests has the places and helpers that they share.

Spec functions, the plain numbers in claims and the Watcher in watcher.tests look like copies of the code that they check. Keep them separate, or one slip would change both.

The page uses Stet's look, icons, data table, dialogs, toasts, tooltips and shortcuts. It leaves out extra/zoomable, which pans a picture by dragging, because here a drag steers the diver. Stet has no part for charts, so the logbook's is plain SVG.
