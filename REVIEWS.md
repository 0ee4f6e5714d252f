# Reviews

## 2027-01-08, of commit 35ea784

One bug was found.

### Bug: in a few worn copies, two circuits fit what's on the map

**Input.** Open `?parish=9001&copy=worn`. The banner has "Then north to [words lost]." and below it "From there along the ditch to the apple tree." Beat "A stone bridge on Sambrook, 161 yards north". The ditch is drawn straight through that bridge, and leads on to "An orchard on Grim's Dyke, 310 yards north-west". Beat that too, and give up.

**The right answer.** The next clause should lead on from just one of the things that a hole could mean. README.md says that exactly one circuit fits a worn copy, and that "along" a way means that it passes through both ends of the step. How to play tells her to test a guess in just this way. The bridge is an old ford, in sight and due north, so either it shouldn't pass that test or it shouldn't be marked wrong.

**What it did.** The ending says "You beat “A stone bridge”, 136 yards off", since it wanted the iron pump, further along the same ditch. The shepherd says "You went wrong at clause 1." The orchard is right either way, so no later clause warns her. Her only hint is that the list of what's in sight doesn't put the bridge "on Grim's Dyke", though the map does.

**Others.** Hole 10 of parish 6324 is scored the same way, on the salt way, and the map shows the same at hole 12 of parish 5839. By measurement, 13 holes have such a bridge within 15 yards of the middle of the way, so that the way runs under its picture:

| Parish | 1056 | 1083 | 3143 | 3995 | 4147 | 5839 | 6016 | 6324 | 7555 | 7802 | 8055 | 9001 | 9084 |
|-|-|-|-|-|-|-|-|-|-|-|-|-|-|
| Hole | 9 | 9 | 10 | 4 | 3 | 12 | 7 | 10 | 7 | 9 | 10 | 1 | 12 |

In 4147, 6016 and 7555 the bridge leads on to a wrong landmark, and in the rest to the true next marker. There are 24 within 40 yards, which is the margin that making/earthworks.tests gives a rival. No fair copy has one within 15.

### For the owner to decide

- **Should "Walk it again?" go away when its walk does?** Open that question in one tab. In a second, start the same walk again and beat two marks. The first tab still asks, and Start again rubs out the new walk. She did say yes, so it isn't counted as a bug. Back does close the question.
- **Should one step count as a walk?** With twenty walks saved, one tap on the map of a new parish drops the oldest without a word, as README.md allows.
- **README.md's open question stands.** The ticket asked that every clause along a way lose its heading, and about one in five keeps it, as clause 1 of parish 14 does.

### What was tried

- **All 9,999 parishes, in both copies,** with a reader of the printed sentences that was written for this review. Going by each way's list of places, every clause and hole has one answer, apart from a few on the very edge of a heading, which README.md leaves open. No loop crosses itself, even when it follows a brook's bends, and each goes round its village.
- **The built page, in Chromium:** a whole worn walk, the ending and its slider, the wording in the ticket's cases 1, 3 and 4, and a phone's first screen. Also odd addresses and parish numbers, keys held as buttons and dialogs come and go, and a pointer let go off the map.
- **Saved walks:** two tabs in one walk, Back with a question open, Back from another page, a damaged save, a full twenty and then one more, and a reload in mid-stride, which loses only the steps that README.md says.
- **The claims that README.md leans on.** A slip was planted in a scratch copy, so that opening a new parish wiped all the walks once there were twenty. The diary's claims were still proved, and diary.tests and visit.tests passed. The committed page keeps all twenty.

## 2027-01-08, a second look, of commit a105c06

One more bug was found. It does the same harm as the one above, which is still open, but with a brook and no bridge.

### Bug: a dry landmark can stand in a brook, and then a hole has two answers

**Input.** Open `?parish=5661&copy=worn`. The banner has "Then north-east to [words lost]." and below it "From there north-east along the Alder Brook to the ford." Beat "A split pollard, 145 yards east". Arlebrook is drawn under that willow, and leads on from it to "A footbridge on Arlebrook, 279 yards north". Beat that too, and give up.

**The right answer.** README.md says that exactly one circuit fits a worn copy, and that a heading takes in the points on either side of it. The willow is an old landmark, in sight and on that heading, and the next clause leads on from it along the brook that she can see. So either it shouldn't pass the test that How to play gives her, or it shouldn't be marked wrong. README.md owns up only to stone bridges on the ditch and the salt way.

**What it did.** The ending says "You beat “A split pollard”, 119 yards off", since it wanted the mill, further along the same brook. The shepherd says "You went wrong at clause 1." The footbridge is right either way, so no later clause warns her. Her only hint is that the list doesn't put the pollard "on Arlebrook".

**Others.** These two were seen on the page too, and the shepherd faults each:
- **Hole 3 of parish 8102.** "Some stone steps" stand in Wimborne, which leads on to the true next marker.
- **Hole 9 of parish 624.** "A clump of pines" stands in Ottery, which leads on to the wrong stone bridge.

By measurement, those three are within 15 yards of the middle of the brook, and ten more are within 40:

| Parish | 5269 | 1440 | 5460 | 964 | 9023 | 2859 | 7775 | 9510 | 3559 | 2737 |
|-|-|-|-|-|-|-|-|-|-|-|
| Hole | 12 | 5 | 9 | 1 | 11 | 4 | 4 | 2 | 3 | 1 |
| Yards | 21 | 23 | 23 | 33 | 33 | 34 | 36 | 36 | 37 | 38 |

At 23 yards, in parish 1440, the orchard's picture still overlaps the water.

### For the owner to decide

- **Should a dry thing ever stand in a brook?** In 75 parishes one is within 15 yards of the middle, in both copies. Parish 21 has a survey pillar in midstream, whose "knoll can be seen for miles", and a brook runs through the inn in parish 5371. Apart from the holes above it only looks odd, and the ticket says that every parish keeps its land.
- **How short a phone should it fit?** In a window of 320 by 454, with the shepherd's advice showing, the banner hides the walker and a close look covers half of Have him lead. Nothing overlapped at 360 by 560.

### What was tried

- **All 9,999 parishes, measured against the lines that are drawn,** with the brooks' bends: wrong guesses at holes, dry things in the water, a way that doubles back or brushes a marker, and a way that's hidden under a lane or a brook. This also found the same 24 bridges as the first review.
- **The released page, in Chromium:** served from a folder, with Copy a link, and in dark mode and forced colours. Also typed parish numbers, a shortcut under a dialog, Enter held on a button, a double click on the shepherd, Back in mid-stride, and giving up while he leads.
- **Screens:** the walk by touch in nine sizes of phone window, with advice and a close look both showing. The ending's acres, and its labels in four sizes, for 80 parishes that include the widest and the tallest.
- **Storage:** twenty walks with the longest tracks, and storage that's full or blocked. The notice about that can cover a button until it's dismissed, and then she can walk on.
