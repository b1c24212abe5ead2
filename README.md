# The School Feeds Its Shelter

A lagoon in the browser, drawn by WebGPU. By day, 420 yellow snappers pack among the coral. At dusk they file out to hunt alone over the seagrass, and at dawn each chooses a shelter and brings its meal home. Coral that's fed grows and makes room for more fish, and coral that isn't wears away. A barracuda calls every few days.

You are a diver, and over a month or two you can grow a new reef.

- **Swim** by pressing or dragging on the water, or with the arrow keys. A school parts around you, and if you stay, its fish start to look for a calmer home.
- **Light the torch** at night. Hunters follow it, so you can show them a rock that they haven't seen.
- **Build a cairn,** up to four times, as a new place to shelter.
- **Tag a fish** to see how it rates each shelter that it remembers.
- **Set the pace,** from a day in 80 seconds to a month in 100. The logbook charts where the fish have sheltered, and the guide lists the keys.

Nothing is saved, so a reload starts a new lagoon.

    stet run     # serves it at http://127.0.0.1:8080
    stet test    # takes a few minutes, since the page's tests draw in software
    stet prove

## The rules

**Nutrients move between meadow, fish, water and coral in whole units, without loss.** It's proved that the four always add up to 35,000 units, and that each move takes exactly one unit from one store, adds it to one other, and changes nothing else.

**Coral grows only from nutrients delivered to it.** It's proved that a coral gains a unit only when one leaves a fish's belly for that very coral. That goes for the first three reefs too, which are carried in before the first frame. That the fish is resting there at the time is only tested.

**A fish changes shelters only for one that it has seen and currently rates higher.** These are proved:

- A fish moves only to a shelter that it remembers, and rates above its home at that moment.
- It does move whenever such a shelter leads by more than its loyalty, and then to the best that it remembers. No other fish moves with it.
- Noticing a shelter puts just that one in just that fish's memory, for seven days. Choosing, being disturbed and the passing of a day add nothing to it.
- A rating comes from the shelter's present coral, its present alarm and the true number of other fish there. More coral never lowers it, and more alarm always does.

It's only tested that fish start with no memories, notice only the shelters that they swim near, and choose only at dawn. So are the rating's exact weights.

The proofs cover site/src/rules, whose state no other code can write. They don't cover swimming, the rates of growth, or the picture. Tests run the daily round, and show that left alone for two months the lagoon keeps its three reefs and grows no other, while a diver can grow one in that time. Those try two seeds each, and with others the barracuda can start a small colony by itself. The page's tests look in the picture for each kind of thing in it, and read back the labels, the figures, the news and the logbook. It has only been run on Chromium's software GPU, so its frame rate on a real one hasn't been measured.

## The code

It's all in site/src.

- **rules/** has the ledger of nutrients, the rating of a shelter, and each fish's home and memory, all in whole numbers.
- **life/** moves the fish, the diver and the barracuda, and grows the meadow. Start with lagoon.stet.
- **art/** draws it, starting from scene.stet. There are no images, since each shape is cut out of a quad by its shader.
- **panels/** has what's laid over the picture. play.stet runs the frames, and dive.stet joins the controls to the lagoon.

The page uses Stet's look, icons, data table, dialogs, toasts, tooltips and shortcuts. It leaves out extra/zoomable, which pans a picture by dragging, because here a drag steers the diver and the camera follows. Stet has no part for charts, so the logbook's is plain SVG.
