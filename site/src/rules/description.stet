// What a walker notices on looking closely. Each old thing gives a clue to what it was, and each
// modern thing that could be taken for an old one gives its date.
import ./trace { Trace }

pub table describe(trace: Trace) -> Str {
  :hollow_oak      => "Acorns crunch underfoot, and four children could hide inside the trunk."
  :hollow_stump    => "Only a shell of oak is left, with a hole clean down the middle."
  :inn             => "Its sign shows an oak with an owl inside. The tree stood in the yard."
  :hollock         => "There's no tree here now. The farmer's gran used to say Holler Oak."
  :forked_oak      => "It parts in two at the height of your head, and both halves bear acorns."
  :fallen_fork     => "A great oak lies where a gale left it, in the shape of a letter Y."
  :twin_stumps     => "Both are oak, and they rise from a single root."
  :twinnock        => "The tithe map spells it Twin Oak, and draws one tree with two heads."
  :thorn           => "It's all spines and may blossom, and has regrown from its root many times."
  :may_thicket     => "Young hawthorns crowd round the place where their parent rotted."
  :thurney         => "The name means thorn ground. Prickly seedlings still come up each spring."
  :apple_tree      => "Its small red fruit is sour. It's a graft of a graft of a graft."
  :orchard         => "These cider trees were all raised from one wilding that grew here."
  :appledore       => "Apulder was the old word for a tree that bears pippins."
  :willow          => "Its long silver leaves sweep the ground, and it's furred with catkins."
  :pollard         => "Basket makers cut its rods until the huge old trunk cracked open."
  :withy           => "Withies for baskets were cut here, all from one enormous tree."
  :hoar_stone      => "It's rough, unlettered and grey with lichen. Nobody knows who set it up."
  :fallen_stone    => "A long grey stone, never cut by any tool, lies by the hole it stood in."
  :gatepost        => "The gate hangs from a rough grey monolith, far too big for the job."
  :horston         => "Say it slowly. Something grey stood here, until it was broken up for roads."
  :cross           => "Knotwork climbs the shaft to four worn arms in a ring."
  :socket_stone    => "They're worn by kneeling, and hold the stub of a knotwork shaft."
  :holyrood        => "Rood is the old word for a crucifix. Bearers rested coffins here."
  :barrow          => "It's too round to be natural. Rabbits have dug out an amber bead."
  :crop_ring       => "A mound was ploughed flat here. An urn of ashes came from the middle."
  :pine_clump      => "A squire planted them on a round mound, after digging it for bones."
  :deadman         => "The plough once turned up a skeleton here, with a spear and no coffin."
  :spring          => "Cold, clear water bubbles out from underneath."
  :trough          => "No pipe feeds it, and yet it brims over in the driest summer."
  :pump            => "It was put where the water had always risen by itself."
  :wellhead        => "Water welled from the ground here, until the field was drained."
  :mere            => "Moorhens pick their way among the rushes."
  :rushy_hollow    => "A pool has silted up. Rushes still mark the line of its shore."
  :rushmer         => "It's dry now, but the soil is black and full of pond snails' shells."
  :fold            => "It has one narrow gap, with wool caught on either side."
  :tumbled_ring    => "They were a round pen, with a gap just wide enough for a ewe."
  :shiffold        => "The grass is richest in one corner, where flocks were penned at night."
  :wolf_pit        => "Its sides are sheer, and there's a post in the middle for the bait."
  :nettle_dell     => "Someone dug it as a trap. A boy once found a jaw here, with long fangs."
  :woolpit         => "It has nothing to do with wool. They trapped what ate the sheep."
  :beacon          => "It stands on a pole on a knoll, and the fire is still lit on feast days."
  :trig_pillar     => "Its knoll can be seen for miles. The molehills are black with charcoal."
  :watchfire       => "This is high ground, where a blaze once warned of the Danes."
  :ford            => "Hoofprints go into the water on one side, and come out on the other."
  :stepping_stones => "They cross the shallows where people used to wade."
  :footbridge      => "Beside it, old cart ruts run straight down into the water."
  :road_bridge     => "Under the arch you can see the paving where carts once splashed across."
  :mill            => "The stream drives it still, and there's flour on the doorstep."
  :millstone       => "A round, grooved stone with a square eye leans on the last wall."
  :mill_house      => "It has a sack hoist in the gable, and the scar of a wheel on its side."
  :weir            => "Two wattle arms steer the eels into a basket."
  :stakes          => "They make a V in the stream bed. Herons still fish at its point."
  :jubilee_oak     => "A sound, straight oak. The plaque says that it was planted in 1897."
  :milestone       => "It's neatly cut with LONDON 74, and was set up for the turnpike in 1768."
  :war_memorial    => "It bears eleven names. This was bare ground until 1920."
  :dew_pond        => "It's lined with concrete, has no rushes, and was dug for cattle in 1952."
  :poplar_stump    => "It's a solid poplar, felled in 2009. You count only forty rings."
  :pillbox         => "Under the turf is concrete, with a slit for a gun. It dates from 1940."
  :pylon           => "It has hummed to itself here since 1961."
  :barn            => "It's made of tin, full of straw, and no older than 1930."
  :scarecrow       => "He has been here since March, and knows nothing."
  :waterloo        => "It was named in 1815, by a farmer whose son came home."
  :parson          => "Its rent has gone to the vicarage since 1720."
  :turnip          => "An improving landlord named it in 1780, after his favourite crop."
  :hungry          => "Nothing has done well here since it was first ploughed in 1801."
}

test "no two traces read alike" {
  one = Trace.all[each(0..Trace.all.size)]
  expect Trace.all.count(other => describe(other) == describe(one)) == 1
  expect Trace.all.count(other => other.title == one.title) == 1
}
