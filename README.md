# Beating the Bounds

Walk a parish boundary with only a charter that's a thousand years old. It goes from the hollow oak to the ford and along the ditch, but the oak is now a stump, the ford is a bridge, and the wolf pit is a field called Woolpit Close. At the end your circuit is laid over the true one, and you can turn the map back to the year of the charter.

It's a page of HTML and SVG, written in Stet. Stet's pages are experimental, and this one has been tried only in Chromium.

    stet run --watch    # serves it on this computer, and needs Node 22.15 or later
    stet test
    stet prove
    slow/colours.py     # needs Python, and the gate doesn't run it
    stet release        # writes the site to site/dist

## Playing

- Tap or hold on the map to walk, or use the arrow keys or WASD. On another keyboard layout, the keys in WASD's places walk and do nothing else. Hedges and brooks don't stop you. The list under the charter gives what's in sight in words, and takes you there.
- Each thing that's in sight of your last mark is in full colour, and any other is faded, wherever the dotted ring crosses its picture. You can still walk to a faded thing and beat it. The fields, ways and village are scenery, and simply turn hazy at the ring.
- Look closely at things, since some are newer than they seem. **Beat** (B) the one that you think the clause means. You aren't told if you're right, and you can **take it back** (U).
- **Ask the shepherd** (H) if you're stuck. He points out a wrong mark, or gives advice, and then leads the way. A marker that he helped with still counts, and the ending says that he did.
- The last clause leads back to the start. If you give up first, your circuit is closed as it stands. **Walk it again** rubs out the finished walk. The ending takes no taps or clicks for half a second after it's drawn, so that a double tap can't skip it.
- Giving up and walking again each ask first. The question closes, doing nothing, once another tab changes that walk in any way. Only opening the walk there, or moving in a different one, leaves it open. So does finishing a stride in this tab, as when the shepherd is leading you.

The sketch map lies in a corner, and is fitted to where you've been and the ring round your last mark. It shows your steps, your marks, the church, and a dot for each thing in the list. Tap it to fold it away. It stays folded until you open it or reload.

In an upright window of 320 by 454 or more, the banner and the close look keep clear of each other, of you and of the thing beside you. If they need more room, the map grows taller and the page scrolls, and each new clause is scrolled into view.

On a phone the last map shows each marker's number, which goes with the list below it, and adds the names when you zoom in.

There are 9,999 parishes, each with 11 to 14 markers and an address such as `?parish=2` to send to a friend. The browser keeps your last twenty walks, and a parish that you've only opened isn't one of them, though one step makes it so. A first visit picks a parish at random, and after that the bare address opens the one that you last opened or moved in, however you got there. Reopening a walk makes it your latest, and changes nothing in it. Two tabs in the same copy of one parish share a walk, and steps are saved each time that you stop.

### Along a way

A clause that runs **along** a brook, the ditch or the salt way gives no heading, in either copy, so that you have to find the way: "And on along the ditch to the rushy mere." A clause that's only **on** a way, or names none, is as the scribe wrote it. The heading stays in just three cases:

- **The clause would fit two landmarks without it,** which rule 1 forbids. It stays in both copies, as in the first clause of parish 14.
- **The clause comes after a hole, and without it would lead on from a wrong guess too.** It stays in the worn copy alone, even once that hole is filled, as in clause 4 of parish 62.
- **The clause has a hole.** The worn copy gives it as the scribe wrote it, whether it's empty, filled in or whole at the ending.

### The worn copy

Each charter has a **fair copy** and a harder **worn copy**, at an address such as `?parish=2&copy=worn`. Any other value of `copy`, or none, means the fair one. The land and the true bounds are the same.

- A **hole** takes a marker's name and any way, and leaves any heading: "Thence south-east to [words lost]." It could mean any old landmark, beaten or not, that's in sight of the previous marker and on that heading. Modern things never count.
- Going from the first clause, one gets a hole just when it isn't the closing clause, the one before has no hole, the hole could mean two or more landmarks, and the next clause fits something from the true marker and nothing from the others. For this, the closing clause means any landmark of its kind, with its heading and its way. This goes by the clauses as the scribe wrote them and by each way's list of places, so leaving out a heading never moves a hole.
- Then the map takes some of those holes away. A thing counts as on a way when it's **within 40 yards** of the middle of the line that's drawn, bends included. If the next clause, as it would be printed below the hole, then leads from a wrong guess to anything, the hole goes, and both clauses read as in the fair copy. That takes away 38, such as the first in parish 9001, and no hole is added or moved in their place.
- A worn copy with no holes says "The mice have spared this one."
- At an empty hole the banner shows the next clause too. Beat a guess, look round and take it back, which costs nothing and never fills the hole. Any help from the shepherd with that clause, even a faulted mark, fills it in for the rest of that walk.
- The ending says which copy you walked. If it has holes, it counts those whose marker you found with no help on that clause, and gives each one's whole clause. A fair ending offers **Try a worn charter**, in another parish.
- **Parishes** offers both copies for Go and Pick one for me, starting at the one that's open. Copy a link and Walk another parish keep the copy that's open.
- A parish's two copies are separate walks, and both count among the twenty. Walks that were saved before there were two are fair ones. An address that names no parish reopens the latest walk in its own copy, or a fair one on a first visit.
- How to play explains holes, and that part of it is shown the first time that you open a worn copy.

## Limits

- The true bounds and the acres go straight from marker to marker, even where a clause follows a brook's bends.
- A dry thing may stand in a brook, as a survey pillar does in parish 21, since the land mustn't move.
- A reload in mid-stride loses the steps since you last stopped.
- A tab that has been open since before there were worn copies takes every walk for a fair one, and would save them so. Reload it before walking in it.
- B, U and H need a Latin keyboard layout. Their buttons work on any.

## The rules that it keeps

The brief leaves two things open. Here, *within sight* means 330 yards, whatever is in between. A heading is read generously, so "north" has to rule out rivals to the north-east and north-west too.

Some gaps are shared by all the proofs below:
- They take a way to be a list of places, and not the line that's drawn, except where they say "by the map". The measuring of those 40 yards is only tested, and the claims share it with the code.
- They cover what a clause means, and not its English.
- They cover the rules, and not whether the page gives those rules the right values or shows their answers.
- They don't rule out a panic.

The generator only proposes a route and its wording. A check then accepts or refuses them, each time that a parish is made, and the generator tries again. What's proved is that no charter can exist that breaks rule 1 or 3. That the generator always finds one is tested, on all 9,999 parishes.

**1. Each clause fits exactly one landmark within sight of the previous one.**
- Proved: in either copy, a clause can be read as the next marker and as nothing else that stands today. Empty holes have their own rule, below. rules/reading.stet says what "read as" means, and shares no code with the check:
  - The landmark is of the kind that's named, within 330 yards, and not underfoot.
  - A heading takes in everything within 67 degrees of it, and nothing that's 68 or more off.
  - "On" a way means that the way passes through the landmark. "Along" it means that one and the same way passes through both ends of the step.
- Only tested, on all 9,999 parishes: that a separate reader can follow the printed sentences by the lines that are drawn, that no other landmark of the clause's kind seems to stand on the ditch or the salt way that it names, and that two ways which share a stretch are named on either side of it.
- Only tested, on one parish: that each way is drawn and named along its own course.

**2. Every vanished marker leaves a recognizable trace.**
- Proved: every old landmark leaves a trace in the very same place, the trace stands for that kind of landmark and no other, and nothing modern stands for any.
- The proof stops at a table of what each trace stands for. It says nothing of words or pictures.
- Only tested, for every trace: that its title and close look point to its own kind of marker and no other, that the shepherd's advice on that kind mentions it if the marker has vanished, and that its picture has the right parts. These go by keys that are written by hand, in rules/clues.tests and pictures/gallery.tests. Field names share a picture of a gate.
- Only tested, on some parishes: that each trace is drawn in its place, and can be walked up to.
- Whether a person finds a clue fair, or a picture a good likeness, is a matter of judgment.

**3. The markers come in order, and form one closed loop that never crosses itself.**
- Proved: each clause leads to the next marker and the last to the first, and no marker comes twice. No two of the straight legs between them share a point, except the corner where one ends and the next begins.
- The proof stops at the straight legs, so it doesn't cover the bends of a brook that a clause follows.
- Only tested, on one parish: that the ending draws that loop and hers, and names the markers in order. That the labels are large enough and uncovered is tested on three parishes and five sizes of screen.

**Exactly one circuit fits a worn copy, and it's the true one.**
- Proved: a clause has a hole just when [The worn copy](#the-worn-copy) says, and a fair copy has none. Going by each way's list of places, the true circuit fits the worn copy, and no other from the first marker does. rules/reading.stet says what a hole could mean, and shares no code with what finds the holes.
- Proved: going by the map, the clause that's printed after a hole leads nowhere from any wrong guess.
- Only tested, on all 9,999 parishes: the number of holes, and that just the true circuit fits by the map. A separate reader tries every guess at the printed sentences, and does its own measuring, from the paths that are drawn.

**A clause along a way has no heading, unless it needs one.**
- Proved: a copy leaves out the heading just as [Along a way](#along-a-way) says, and changes nothing else in a clause. The clause after a hole still rules out every wrong guess.
- Only tested: that the printed sentences agree, by a separate reader on both copies of all 9,999 parishes. That the banner, the charter and the ending show those sentences is tested on some.

**Nothing on the page says what a hole took,** until the shepherd helps with it or the walk ends.
- Proved: a hole stays empty just until there has been help with its clause. While it's empty, its wording depends only on its place in the charter and its heading.
- Only tested, on one parish: that the page shows that wording, that no other text or label names what was lost, that the holes are one size, and that things are drawn in order of place, so that the markup doesn't pick out the markers.
- The page makes each parish for itself, so someone who reads its code or its saved walks could still cheat.

**Nothing appears before its earliest year.** That's 1300 for a stone bridge, 1400 for an inn, 1500 for an odd gatepost, 1600 for a tall house, 1700 for a clump of pines, 1750 for an iron pump and 1936 for a survey pillar. A date that's drawn too early moves to a year from then to 1950, and until its date the old landmark stands there.
- Proved: in no year is a feature shown as a trace that's too early by the code's table, and an old landmark's date moves only if it was too early.
- Only tested: that the table has those years, and that the moved dates are spread over their spans, on all 9,999 parishes. That the slider draws each year by this rule is tested on three.

**A number always gives the same parish.** Links and saved walks depend on this. It's only tested, against fingerprints of all 9,999 parishes in making/gazetteer.tests. Those cover the land and the scribe's clauses, but not their wording or the headings that a copy leaves out. They're still the first published ones, taken with each date as it was drawn, and the moved dates have a fingerprint of their own. The gate makes them with native code, and `stet test --js site/src/making/gazetteer.tests` makes them with the page's JavaScript.

**The page doesn't give the answer away.** It's proved that the list of what's in sight has every feature within 330 yards and no other, in an order that goes only by where they stand. It's also proved that the rule for fading leaves in full colour just those features and her last mark. That the page shows that list, fades things by that rule, and treats a right mark like a wrong one, is only tested, on some parishes.

These are proved of the walk too:
- Any new mark is accepted until only the closing clause is left, and then only the start. So someone who follows the charter can always beat the next marker.
- Nothing is beaten twice, apart from the start when the circuit closes. Taking back removes just the last mark, and a finished walk's marks can't change.
- The score is the number of markers that she beat in their turn. The mistake that the shepherd finds is her first.
- The holes read unaided are those whose marker she beat in its turn, with no help on that clause.
- The sketch map's frame takes in the ring round her last mark, and every place that the page asks for. That those are her steps and marks, and that it's no larger than it needs to be, is only tested. The church may be off its edge.
- No button or key gives up a walk, or starts it again, without a yes and then a check that no other tab has changed the walk. That the check notices each kind of change, even in a tab that hasn't heard of it, and that the question closes, are only tested. The proof relies on Stet's experimental model of a page.

**The browser keeps her last twenty walks, and just opening a parish drops none.**
- Proved: saving a walk leaves every other alone, apart from the oldest when there are more than twenty.
- Proved: opening a walk or a new parish, in either copy, makes it the latest and leaves every other walk as it was, whatever is saved. So if she goes back to a tab whose walk has been crowded out, there are more than twenty until her next move.
- Proved: whatever was saved, a walk that's taken up again starts at the first marker and names only features that exist.
- Only tested, on generated sets of twenty walks and in both copies: that the page keeps them all when a new parish is opened by its address, by Parishes, by Back or by a reload.
- Only tested: that a walk comes back just as it was saved, that each way of coming back makes it the latest, that old links and saved walks open the fair copy, and that a walk is told from a parish that's only been opened.

That the banner and the close look keep clear in an upright window is only tested, with some of their longest texts, on fourteen sizes. The acres, walking, the browser's storage, the guard against a double tap, what the shepherd says and does, and everything that the page shows are only tested. Acres are measured in plots of five yards square, and rounded. On generated walks they're within an acre of a second way of measuring. slow/colours.py checks in screenshots that water is blue and that one faded bridge is pale all over, and nothing checks the other colours.

## The code

| In site/src | What's there |
|-|-|
| rules/ | The rules and their claims. Start with reading.stet, charter.stet and bounds.stet. holes.stet has the worn copy's, copying.stet says which headings are left out, and lines.stet has the line that each way takes. |
| making/ | The generator. parish.stet calls the rest in order. |
| pictures/ | A picture for each landmark and trace, as data. |
| drawing/ | The map. |
| state/ | The walk in progress, input, saving and the two questions. |
| views/ | The screens and dialogs. |

A saved walk names its parish only by number. So a change to the generator would give old links and old walks a different parish, and the fingerprints are there to stop that.

The page uses Stet's look, icons, dialog, toasts and shortcuts, and extra/zoomable for the last map. It leaves these:
- **extra/zoomable, for the close view.** That has to follow the walker, and zooming out would give the game away.
- **extra/zoomable, for the sketch map.** That fits itself to where she has been, and a tap folds it.
- **extra/data_table.** The ending is the charter's markers with pictures, in their fixed order. It's a list, with no columns to sort or filter.
- **extra/panes.** The charter needs just one width, and goes below the map on a phone.
