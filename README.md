# Beating the Bounds

Walk a parish boundary with only a charter that's a thousand years old. It goes from the hollow oak to the ford and along the ditch, but the oak is now a stump, the ford is a bridge, and the wolf pit is a field called Woolpit Close. At the end your circuit is laid over the true one, and you can turn the map back to the year of the charter.

It's a page of HTML and SVG, written in Stet. Stet's pages are experimental, and this one has been tried only in Chromium.

    stet run --watch    # serves it on this computer, and needs Node 22.15 or later
    stet test
    stet prove
    stet release        # writes the site to site/dist

## Playing

- Tap or hold on the map to walk, or use the arrow keys or WASD. Hedges and brooks don't stop you. The list under the charter gives what's in sight in words, and takes you there.
- Look closely at things, since some are newer than they seem. **Beat** (B) the one that you think the clause means. You aren't told if you're right, and you can **take it back** (U).
- **Ask the shepherd** (H) if you're stuck. He points out a wrong mark, or gives advice, and then leads the way. A marker that he helped with still counts, and the ending says that he did.
- The last clause leads back to the start. If you give up first, your circuit is closed as it stands.

There are 9,999 parishes, each with 11 to 14 markers and an address such as `?parish=2` to send to a friend. The browser keeps your walks in the last twenty. A first visit picks one at random.

## The rules that it keeps

The brief leaves two things open. Here, *within sight* means 330 yards, whatever is in between. A heading is read generously, so "north" has to rule out rivals to the north-east and north-west too.

The generator only proposes a route and its wording. A check then accepts or refuses them, each time that a parish is made, and the generator tries again. What's proved is that no charter can exist that breaks rule 1 or 3. That the generator always finds one is tested, on all 9,999 parishes.

**1. Each clause fits exactly one landmark within sight of the previous one.**
- Proved: a clause fits the next marker and no other landmark. The same is true after the land has aged, going only by what stands there today.
- Only tested: how headings and "along" or "on" are read, and that the English says what the clause means. A separate reader follows the printed sentences round all 9,999 parishes.

**2. Every vanished marker leaves a recognizable trace.**
- Proved: every old landmark leaves a trace in the very same place, the trace stands for that kind of landmark and no other, and nothing modern stands for any.
- Only tested: that each trace is drawn in its place, and has its own words and picture. Field names share a picture of a gate. Whether a person finds a clue fair is a matter of judgment.

**3. The markers come in order, and form one closed loop that never crosses itself.**
- Proved: each clause leads to the next marker and the last to the first. No two of the straight legs between them share a point, except the corner where one ends and the next begins.

It's also proved that nothing is beaten twice in a walk, apart from the start when the circuit closes, and that a finished walk's marks can't change. The proofs are about calls that return, and don't rule out a panic.

The score, the acres, walking, saving, what the shepherd does and everything that the page shows are only tested. Acres are measured in plots of five yards square, and rounded.

## The code

| In site/src | What's there |
|-|-|
| rules/ | The rules and their claims. Start with charter.stet and bounds.stet. |
| making/ | The generator. parish.stet calls the rest in order. |
| pictures/ | A picture for each landmark and trace, as data. |
| drawing/ | The map. |
| state/ | The walk in progress, input and saving. |
| views/ | The screens and dialogs. |

A saved walk names its parish only by number. So a change to the generator gives old links and old walks a different parish.

The page uses Stet's look, icons, dialog, toasts and shortcuts, and extra/zoomable for the last map. It leaves these:
- **extra/zoomable, for the close view.** That has to follow the walker, and zooming out would give the game away.
- **extra/data_table.** The ending is the charter's markers with pictures, in their fixed order. It's a list, with no columns to sort or filter.
- **extra/panes.** The charter needs just one width, and goes below the map on a phone.
