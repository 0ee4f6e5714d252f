// What the old shepherd knows.
import ./clause { Clause }
import ./land { Kind }

// He says what a clause's marker might have become, and what its brook or track is called now.
pub fn advice_on(step: Clause) -> Text {
  match step.via {
    :anywhere => lore_of(step.kind)
    :along(course) | :on(course) =>
      "{lore_of(step.kind)} The {course.old_name()} is called {course.new_name()} now."
  }
}

table lore_of(kind: Kind) -> Str {
  :hollow_oak => "If it's down, look for a hollow stump, an inn sign, or a field called Hollock."
  :forked_oak => "It had two trunks, standing or fallen or sawn. That's what Twinnock means."
  :thorn      => "A thorn leaves a thicket of may behind it, or a field called Thurney."
  :apple_tree => "One apple tree can start an orchard. Appledore is the old word for it."
  :willow     => "They cut willows back to pollards, and called the rods withies."
  :hoar_stone => "It's a rough grey stone. It may be flat, or a gatepost, or only the name Horston."
  :cross      => "Most were smashed down to their steps. They called one a holy rood."
  :barrow     => "It's a dead man's mound. Some are ploughed to a ring, and some planted with pines."
  :spring     => "Folk put a trough or a pump on a spring, and called it a well."
  :mere       => "A mere is a pool. It dries to a bog, and then to a name like Rushmer."
  :fold       => "It was a ring of stone wall. Say sheepfold quickly, and you get Shiffold."
  :wolf_pit   => "A pit slumps into a dell. Woolpit was never about wool."
  :beacon     => "They lit watchfires on the knolls, where the surveyors put their pillars later."
  :ford       => "Where folk waded, they later laid stones or built a bridge."
  :mill       => "Look by the water for a wheel, a millstone, or the miller's tall house."
  :weir       => "It was a fence for trapping eels. The stakes last for ever under water."
}
