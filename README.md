# Beating the Bounds

In this game you walk a parish boundary with only a charter that's a thousand years old. It goes from the hollow oak to the ford and along the ditch, but the oak is now a stump, the ford is a bridge, and the wolf pit is a field called Woolpit Close. You have to recognize each old marker. At the end your circuit is laid over the true one, and you can turn the map back to the year of the charter.

It's a web page of HTML and SVG, written in Stet. Stet's pages are experimental, and this one has been tried only in Chromium.

## Start it, and answer a clause

You need Stet, and Node 22.15 or later. Run this in the project's folder:

    stet run --watch

1. Open the address that it prints, with `?parish=2` on the end, and press **Take up the wand**.
2. You're in Bramstow, beside a pair of stumps that was once the forked oak. The banner gives the first clause: "Then east to the beacon."
3. Open **In sight of your last mark**, below the charter, and choose "An iron basket, 265 yards east". You walk there, and a close look says "It stands on a pole on a knoll, and the fire is still lit on feast days."
4. That's the beacon, so press **Beat this mark**. The banner moves on to "From there south-east to the great willow."

## How to play

There are 9,999 parishes, each with 11 to 14 markers and an address to send to a friend.

- To walk, tap or hold on the map, or use the arrow keys or WASD. Hedges and brooks don't stop you. The list below the charter gives what's in sight in words, and takes you there.
- Each clause fits exactly one thing **in sight** of the previous marker, which means within 330 yards, whatever is in between. A heading is read generously, so "north" takes in north-east and north-west too.
- A thing that's in sight of your last mark is in full colour, and any other is faded, wherever the dotted ring crosses its picture. You can still beat a faded thing. The fields, ways and village are scenery, and simply turn hazy at the ring.
- Look closely, since some things are newer than they seem. **Beat** (B) the one that you think the clause means. You aren't told if you're right, and you can **take it back** (U).
- **Ask the shepherd** (H) if you're stuck. He points out a wrong mark, or gives advice, and then leads the way. A marker that he helped with still counts, and the ending says that he did.
- The last clause leads back to the start. If you give up first, your circuit is closed as it stands. **Walk it again** rubs out a finished walk.

### Holes in the worn copy

Each charter has a **fair copy** and a harder **worn copy**, with the same land and bounds. The worn one has an address such as `?parish=2&copy=worn`, and any other value of `copy`, or none, means the fair one.

A **hole** takes a marker's name and any way, and leaves any heading: "Thence south-east to [words lost]." It could mean any old landmark, beaten or not, that's in sight of the previous marker and on that heading. Modern things never count.

At an empty hole the banner shows the next clause too. Beat a guess, look round and take it back, which costs nothing and never fills the hole. Any help from the shepherd with that clause, even a faulted mark, fills it for the rest of that walk. How to play explains holes, and that part of it is shown the first time that you open a worn copy.

The holes are chosen in two rounds:

1. Going from the first clause, one gets a hole just when it isn't the closing clause, the one before has no hole, the hole could mean two or more landmarks, and the next clause fits something from the true marker and nothing from the others. The closing clause here means any landmark of its kind, with its heading and its way. This round goes by the clauses as the scribe wrote them, and by each way's list of places.
2. The second round goes **by the map**, where a thing is on a way if it's within 40 yards of the middle of the drawn line, bends included. If the next clause, as it would be printed below the hole, leads from a wrong guess to anything, the hole goes, and both clauses read as in the fair copy. No hole is added or moved in its place.

A worn copy with no holes says "The mice have spared this one."

### Headings along a way

A clause that runs **along** a brook, the ditch or the salt way gives no heading in either copy, so that you have to find the way: "And on along the ditch to the rushy mere." A clause that's only **on** a way, or names none, is as the scribe wrote it. The heading stays in just three cases:

- It stays in both copies if the clause would fit two landmarks without it, as in clause 1 of parish 14.
- It stays in the worn copy if the clause follows a hole, even a filled one, and without it would lead on from a wrong guess too, as in clause 4 of parish 62.
- It stays if the clause has a hole, whether that's empty, filled in or whole at the ending.

### The screens

The sketch map lies in a corner, and is fitted to where you've been and the ring round your last mark. It shows your steps, your marks, the church, and a dot for each thing in sight. Tap it to fold it away, until you open it again or reload.

In an upright window of 320 by 454 or more, the banner and the close look keep clear of each other, of you and of the thing beside you. If they need more room, the map grows taller and the page scrolls, and each new clause is scrolled into view.

The ending takes no taps or clicks for half a second after it's drawn, so that a double tap can't skip it. It says which copy you walked. If that has holes, it gives their whole clauses, and counts those whose marker you found with no help on that clause. A fair ending offers **Try a worn charter**, in another parish. On a phone the last map numbers the markers to match the list below it, and adds their names when you zoom in.

As you turn back the years, nothing appears before its earliest year. That's 1300 for a stone bridge, 1400 for an inn, 1500 for an odd gatepost, 1600 for a tall house, 1700 for a clump of pines, 1750 for an iron pump and 1936 for a survey pillar. A date that's drawn too early moves to a year from then to 1950, and until its date the old landmark stands there.

**Parishes** offers both copies for Go and Pick one for me, starting at the one that's open. Copy a link and Walk another parish keep the copy that's open.

### Saved walks and other tabs

- The browser keeps your last twenty walks, and saves your steps each time that you stop. A parish that you've only opened isn't one of the twenty, though one step makes it so.
- A parish's two copies are separate walks, and both count among the twenty. A saved walk that names no copy is a fair one.
- An address that names no parish opens the walk that you last opened or moved in, in its own copy, however you got there. On a first visit it picks a fair copy at random.
- Reopening a walk makes it your latest, changes nothing in it, and drops no other. So going back to a tab whose walk has been crowded out may leave more than twenty, until your next move.
- Two tabs in the same copy of one parish share a walk.
- Giving up and walking again each ask first. The question closes, doing nothing, once another tab changes that walk in any way. It stays open if that tab only opens the walk or moves in a different one, and while you finish a stride in this tab, as when the shepherd is leading you.

### Limits

- The true bounds and the acres go straight from marker to marker, even where a clause follows a brook's bends. Acres are measured in plots of five yards square, and rounded.
- A dry thing may stand in a brook, as a survey pillar does in parish 21, since the land mustn't move.
- A reload in mid-stride loses the steps since you last stopped.
- If you go back to a tab whose walk was rubbed out elsewhere, then until you move in it, another tab's next save closes its question, even from a different walk.
- A tab that has been open since before there were worn copies would save every walk as a fair one, so reload it first.
- On any keyboard layout, the keys in WASD's places walk and do nothing else. B, U and H need a Latin layout, but their buttons work on any.
- The page makes each parish for itself, so someone who reads its code or its saved walks could cheat.

## What's proved, and what's only tested

The proofs cover the rules, and not whether the page gives them the right values or shows their answers. They cover what a clause means and not its English, and they don't rule out a panic. They take a way to be its list of places, except where they go by the map. The measuring of those 40 yards is only tested, and the claims share it with the code. Otherwise rules/reading.stet, which says what a clause or a hole means, shares no code with what it judges.

The generator only proposes a charter, and a check accepts or refuses it each time that a parish is made. What's proved is that no charter can exist that breaks rule 1 or 3 below. That the generator always finds one is only tested, on all 9,999 parishes.

### Proved

1. **Each clause fits exactly one landmark in sight of the previous one.** In either copy, a whole clause can be read as the next marker and as nothing else that stands today. The landmark has to be of the named kind, in sight and not underfoot. A heading takes in everything within 67 degrees, and nothing that's 68 or more off. "On" a way means that the way passes through the landmark, and "along" it that one and the same way passes through both ends of the step.
2. **Every vanished marker leaves a recognizable trace.** It's in the very same place, it stands for that kind of landmark and no other, and nothing modern stands for any. The proof stops at a table of what each trace stands for, and says nothing of words or pictures.
3. **The markers come in order, and form one closed loop that never crosses itself.** No marker comes twice, and no two straight legs share a point, except the corner between them. This doesn't cover a brook's bends.
4. **Only the true circuit fits a worn copy,** of all those from the first marker. By the map too, the clause after a hole leads nowhere from any wrong guess.
5. **Holes and headings are just as described above.** A fair copy has no holes, and a copy changes nothing else in a clause.
6. **A hole tells nothing of what it took.** It stays empty just until there has been help with its clause, and till then its wording depends only on its place in the charter and its heading. Once filled, it reads as the scribe wrote it.
7. **Nothing appears before its earliest year** in the code's table, and an old landmark's date moves only if it was too early.
8. **What's in sight doesn't give the answer away.** The list has every feature in sight and no other, in an order that goes only by where they stand. The rule for fading leaves just those and your last mark in full colour.
9. **Someone who follows the charter can always beat the next marker.** Any new mark is accepted until only the closing clause is left, and then only the start. Nothing else is beaten twice, taking back removes just the last mark, and a finished walk's marks can't change.
10. **The score counts the markers that you beat in their turn.** The holes read unaided are those among them with no help on that clause. The mistake that the shepherd finds is your first.
11. **The sketch map's frame takes in the ring** round your last mark, and every place that the page asks for. The church may be off its edge.
12. **No button or key gives up a walk or starts it again without a yes,** followed by a check that no other tab has changed the walk. This relies on Stet's experimental model of a page.
13. **Saving a walk leaves every other alone,** apart from the oldest when there are more than twenty. Opening a walk or a new parish makes it the latest, and leaves every walk as it was.
14. **Whatever was saved,** a walk that's taken up again starts at the first marker and names only features that exist.

### Only tested

These are tested on all 9,999 parishes:

- A separate reader, which does its own measuring from the drawn lines, can follow the printed sentences of both copies. It tries every guess at every hole and finds just the true circuit, and it agrees on which headings stay. The holes are counted too.
- No other landmark of a clause's kind seems to stand on the ditch or the salt way that it names, and two ways that share a stretch are named on either side of it.
- The table of earliest years has the years above, and the moved dates are spread over their spans.
- **A number always gives the same parish,** which links and saved walks depend on. The fingerprints in making/gazetteer.tests cover the land, the dates and the scribe's clauses, but not their wording or the headings that a copy leaves out.

Every trace is tested against keys that are written by hand, in rules/clues.tests and pictures/gallery.tests. Its title and close look point to its own kind of marker and no other, the shepherd's advice on that kind mentions it if the marker has vanished, and its picture has the right parts. Field names share a picture of a gate. Whether a clue is fair, or a picture a good likeness, is a matter of judgment.

Walking, the shepherd, the guard against a double tap and everything that the page shows are tested only on samples:

- On one parish, each way is drawn and named along its own course, and the ending draws both loops and names the markers in order. The holes are all one size, no text or label names what one took, and things are drawn in order of place, so that the markup doesn't pick out the markers.
- On several, each trace is drawn in its place and can be walked up to, and a right mark is treated like a wrong one. The page shows the sentences, the list, the fading and the slider's years that the rules give. The sketch map is fitted to your steps and marks, and no larger.
- The ending's labels are large enough and uncovered on three parishes and five screens. The banner and the close look keep clear in fourteen upright windows, with some of their longest texts.
- On generated walks, the acres are within one of a second way of measuring.
- slow/colours.py checks in screenshots that water is blue and that one faded bridge is pale all over. Nothing checks the other colours.

The browser's storage is only tested too. A walk comes back just as it was saved, each way of coming back makes it the latest, old links and saves open the fair copy, and a walk is told from a parish that's only been opened. Generated sets of twenty walks survive the opening of either copy of a new parish, by its address, Parishes, Back or a reload. The check after a yes notices each kind of change, even in a tab that hasn't heard of it, and the question closes.

## Working on the code

    stet test           # runs the tests, which take some minutes
    stet prove          # proves the claims
    slow/colours.py     # needs Python, and the gate doesn't run it
    stet release        # writes the site to site/dist

Don't change what the generator makes, since a link or a saved walk names its parish only by number. The gate takes the fingerprints with native code, and `stet test --js site/src/making/gazetteer.tests` takes them with the page's JavaScript.

| In site/src | What's there |
|-|-|
| rules/ | These are the rules and their claims. Start with reading.stet, charter.stet and bounds.stet. holes.stet chooses the holes, with guesses.stet and copying.stet, and wording.stet makes the sentences. |
| making/ | This is the generator, in which parish.stet calls the rest in order. |
| pictures/ | Each landmark and trace has a picture here, as data. |
| drawing/ | These draw the map. |
| state/ | These hold the walk in progress, and handle input, the address, saving, other tabs and the two questions. |
| views/ | These are the screens and dialogs. Their style sheets are in site/, where stage.css lays out the walk. |
| playing.tests, layout.tests | These have the helpers that the page tests share. |

Some code checks the rest by being separate from it, so never merge it with what it checks or with another check. That goes for rules/reading.stet, rules/separate_reader.tests, `acres_by_strips` in rules/reckoning.tests, and the hand-written keys and fingerprints.

The page uses Stet's look, icons, dialog, toasts and shortcuts, and extra/zoomable for the last map. It leaves these parts:

- The close view doesn't use extra/zoomable, since it has to follow the walker, and zooming out would give the game away. Nor does the sketch map, which fits itself and folds at a tap.
- The ending doesn't use extra/data_table, since its markers are a list in a fixed order, with no columns to sort or filter.
- The charter doesn't use extra/panes, since it needs just one width, and goes below the map on a phone.
