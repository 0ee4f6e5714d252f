// How a player gets from what she sees to a word in the charter. It's all written out as she would
// read it, and none of it is taken from the tables that it checks.
import ./aging { Fate, trace_left_by }
import ./clause { Clause, Via }
import ./description { describe }
import ./land { Course, Kind }
import ./lore { advice_on }
import ./trace { Trace }

// Each row has the charter's word for a marker, the title of something that it may have become, the
// words of a close look that give it away, and the words of the shepherd's that point to it. He
// needn't describe a marker that still stands.
const clues: List<(Text, Text, Text, Text?)> = [
  ("hollow oak", "A vast old tree", "hide inside the trunk", none),
  ("hollow oak", "A broad stump", "shell of oak", "hollow stump"),
  ("hollow oak", "An inn", "oak with an owl inside", "inn sign"),
  ("hollow oak", "Hollock", "Holler Oak", "Hollock"),
  ("forked oak", "A two-trunked tree", "parts in two", none),
  ("forked oak", "A fallen tree", "letter Y", "two trunks, standing or fallen"),
  ("forked oak", "A pair of stumps", "single root", "or sawn"),
  ("forked oak", "Twinnock", "Twin Oak", "Twinnock"),
  ("old thorn", "A bent little tree", "spines", none),
  ("old thorn", "A white thicket", "hawthorns", "thicket"),
  ("old thorn", "Thurney", "thorn ground", "Thurney"),
  ("apple tree", "A laden tree", "red fruit", none),
  ("apple tree", "An orchard", "cider", "orchard"),
  ("apple tree", "Appledore", "pippins", "Appledore"),
  ("great willow", "A trailing tree", "catkins", none),
  ("great willow", "A split pollard", "Basket makers", "pollards"),
  ("great willow", "Withy", "Withies", "withies"),
  ("hoar stone", "A tall stone", "grey with lichen", none),
  ("hoar stone", "A slab in the grass", "long grey stone", "may be flat"),
  ("hoar stone", "An odd gatepost", "grey monolith", "gatepost"),
  ("hoar stone", "Horston", "Something grey stood", "Horston"),
  ("holy cross", "A carved pillar", "four worn arms", none),
  ("holy cross", "Some stone steps", "kneeling", "steps"),
  ("holy cross", "Holyrood", "crucifix", "holy rood"),
  ("heathen barrow", "A green mound", "amber bead", none),
  ("heathen barrow", "A ring in the ground", "urn of ashes", "ploughed to a ring"),
  ("heathen barrow", "A clump of pines", "digging it for bones", "pines"),
  ("heathen barrow", "Deadman's", "skeleton", "dead man's"),
  ("spring", "A wet rock", "water bubbles", none),
  ("spring", "A stone trough", "No pipe feeds it", "trough"),
  ("spring", "An iron pump", "risen by itself", "pump"),
  ("spring", "Wellhead", "Water welled", "a well"),
  ("rushy mere", "A still pool", "Moorhens", none),
  ("rushy mere", "A boggy hollow", "pool has silted up", "bog"),
  ("rushy mere", "Rushmer", "pond snails", "Rushmer"),
  ("sheepfold", "A round wall", "wool caught", none),
  ("sheepfold", "Some tumbled stones", "round pen", "ring of stone"),
  ("sheepfold", "Shiffold", "flocks were penned", "Shiffold"),
  ("wolf pit", "A deep hole", "bait", none),
  ("wolf pit", "A dell of nettles", "fangs", "dell"),
  ("wolf pit", "Woolpit", "trapped what ate the sheep", "Woolpit"),
  ("beacon", "An iron basket", "fire is still lit", none),
  ("beacon", "A survey pillar", "charcoal", "surveyors"),
  ("beacon", "Watchfire", "blaze once warned", "watchfires"),
  ("ford", "A gravel shallow", "Hoofprints go into the water", none),
  ("ford", "Stepping stones", "used to wade", "laid stones"),
  ("ford", "A footbridge", "ruts run straight down into the water", "bridge"),
  ("ford", "A stone bridge", "splashed across", "bridge"),
  ("mill", "A turning wheel", "flour", none),
  ("mill", "A ruin by the water", "grooved stone", "millstone"),
  ("mill", "A tall house", "sack hoist", "tall house"),
  ("fish weir", "A fence in the stream", "eels", none),
  ("fish weir", "Some black stakes", "Herons still fish", "stakes"),
]

// The title of each modern thing, and the words that date it.
const newcomers: List<(Text, Text)> = [
  ("A railed tree", "planted in 1897"),
  ("A white stone", "turnpike in 1768"),
  ("A granite cross", "bare ground until 1920"),
  ("A round pond", "dug for cattle in 1952"),
  ("A sawn stump", "felled in 2009"),
  ("A low hump", "dates from 1940"),
  ("A pylon", "since 1961"),
  ("A barn", "no older than 1930"),
  ("A scarecrow", "since March"),
  ("Waterloo", "named in 1815"),
  ("Parson's", "vicarage since 1720"),
  ("Turnip", "named it in 1780"),
  ("Hungry", "first ploughed in 1801"),
]

// What the charter would call a thing, going only by a close look at it.
fn taken_for(close_look: Str) -> Text? {
  (try clues.first_where(it => close_look.contains(it.2))).0
}

test "whatever becomes of a marker, its title and a close look point to it and to nothing else" {
  for kind in Kind.all {
    for fate in Fate.all {
      thing = trace_left_by(kind, fate)
      expect clues.filter(it => describe(thing).contains(it.2)).map(it => (it.0, it.1))
        == [(kind.words, thing.title)]
      expect not newcomers.any(it => describe(thing).contains(it.1))
    }
  }
}

test "a modern thing gives its own date, and no clue to any marker" {
  for thing in Trace.all.filter(it => it.was is none) {
    expect newcomers.filter(it => describe(thing).contains(it.1)).map(it => it.0) == [thing.title]
    expect taken_for(describe(thing)) is none
  }
}

test "the shepherd points to each thing that a marker may have become, and to no other marker's" {
  for kind in Kind.all {
    advice = advice_on(Clause { kind })
    for (marker, title, _, hint) in clues {
      is_mentioned = advice.contains(hint else continue)
      expect (kind.words, title, is_mentioned) == (kind.words, title, marker == kind.words)
    }
  }
}

test "only a marker that has endured is shown as it first stood" {
  for kind in Kind.all {
    for fate in Fate.all {
      title = trace_left_by(kind, fate).title
      expect clues.any(it => it.1 == title and it.3 is none) == (fate == :endured)
    }
  }
}

test "every clue is for something that a marker can become" {
  titles = Kind.all.flat_map(kind => Fate.all.map(fate => "{trace_left_by(kind, fate).title}"))
  expect clues.map(it => it.1).filter(title => not titles.has(title)) == []
  expect clues.size + newcomers.size == Trace.all.size
}

test "he gives the new name of the way that the clause names" {
  renamings = [
    (Course.ditch, "The ditch is called Grim's Dyke now."),
    (Course.salt_way, "The salt way is called Salter's Path now."),
    (Course.brook(:crane), "The Crane Brook is called Cornbrook now."),
  ]

  for (course, renaming) in renamings {
    for via in [Via.along(course), :on(course)] {
      expect advice_on(Clause { kind: :mill, via })
        == "{advice_on(Clause { kind: :mill })} {renaming}"
    }
  }
}
