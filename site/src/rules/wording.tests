import ../making/parish { Parish, ParishNumber }
import ./charter { square_charter }
import ./holes { Edition, holes_in }

test "a charter reads from its first marker round to the same one" {
  charter = square_charter()
  expect opening_of(charter) == "First at the hollow oak."
  expect sentence_of(charter, charter.clauses[0], 0) == "Then to the old thorn."
  expect sentence_of(charter, charter.clauses[3], 3) == "And so to the hollow oak, where it began."
}

fn as_first(clause: Clause) -> Text { sentence_of(square_charter(), clause, 0) }

test "a clause's words say all that it tests" {
  expect as_first(Clause { kind: :thorn }) == "Then to the old thorn."
  expect as_first(Clause { kind: :thorn, heading: :west }) == "Then west to the old thorn."
  expect as_first(Clause { kind: :fold, heading: :north_east, via: :along(:ditch) })
    == "Then north-east along the ditch to the sheepfold."
  expect as_first(Clause { kind: :ford, heading: :south, via: :on(:brook(:crane)) })
    == "Then south to the ford on the Crane Brook."
}

fn in_bramstow(clause: Int, help: Help) -> Wording {
  charter = Parish(2).bounds.charter
  wording_of(charter, holes_in(charter, :worn), clause - 1, help)
}

test "a hole takes the name and any way, and leaves any heading" {
  expect in_bramstow(1, :unaided) == :holed("Then east to ")
  expect in_bramstow(2, :unaided) == :whole("From there south-east to the great willow.")
  expect in_bramstow(3, :unaided) == :holed("Thence south-east to ")
  expect in_bramstow(8, :unaided) == :holed("And on to ")
}

test "any help fills a hole" {
  help = each(Help.told, Help.shown)
  expect in_bramstow(1, help) == :filled("Then east ", "to the beacon.")
  expect in_bramstow(8, help) == :filled("And on ", "to the hoar stone on the salt way.")
}

test "a hole that's filled in reads as the scribe wrote it" (number: ParishNumber) {
  charter = Parish(number).bounds.charter
  holes = holes_in(charter, :worn)
  for step in holes {
    :filled(before, added) = wording_of(charter, holes, step, :told) else panic("he has helped")
    expect before + added == sentence_of(charter, charter.clauses[step], step)
  }
}

fn unaided(number: ParishNumber, edition: Edition, clause: Int) -> Wording {
  charter = Parish(number).bounds.charter
  wording_of(charter, holes_in(charter, edition), clause - 1, :unaided)
}

test "a clause that runs along a way has no heading, in either copy" {
  edition = each(Edition.fair, Edition.worn)
  expect unaided(3, edition, 12) == :whole("And on along the ditch to the beacon.")
  expect unaided(4, edition, 5) == :whole("Then along the ditch to the great willow.")
}

test "a hole has a heading just if the scribe gave it one" {
  expect unaided(3, :fair, 11) == :whole("Thence along the ditch to the forked oak.")
  expect unaided(3, :worn, 11) == :holed("Thence west to ")
  expect unaided(4, :worn, 12) == :holed("And on to ")
}

test "a heading stays where the way leads to two landmarks of that kind" {
  edition = each(Edition.fair, Edition.worn)
  expect unaided(14, edition, 1) == :whole("Then north along the ditch to the old thorn.")
}

test "a heading that rules out a wrong guess at a hole stays in the worn copy alone" {
  expect unaided(62, :worn, 3) == :holed("Thence to ")
  expect unaided(62, :worn, 4) == :whole("And on north along the ditch to the holy cross.")
  expect unaided(62, :fair, 4) == :whole("And on along the ditch to the holy cross.")
}

test "where a hole has gone, its clause and the next read as in the fair copy" {
  expect unaided(624, :worn, 9) == :whole("Then north-west to the mill on the Otter Stream.")
  expect unaided(7775, :worn, 4) == :whole("And on to the fish weir on the Hart's Bourne.")
  expect unaided(7775, :worn, 5) == :whole("Then along the Hart's Bourne to the mill.")
}
