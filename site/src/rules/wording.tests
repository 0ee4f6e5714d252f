import ../making/parish { Parish, ParishNumber }
import ./holes { holes_in }

fn in_bramstow(clause: Int, help: Help) -> Wording {
  charter = Parish(2).bounds.charter
  wording_of(charter, holes_in(charter, :worn), clause - 1, help)
}

test "a hole takes the name and any way, and leaves any heading" {
  expect in_bramstow(1, :unaided) == :holed("Then east to ")
  expect in_bramstow(2, :unaided) == :whole("From there south-east to the great willow.")
  expect in_bramstow(3, :unaided) == :holed("Thence south-east to ")
  expect in_bramstow(8, :unaided) == :holed("And on to ")
}

test "any help fills a hole" {
  help = each(Help.told, Help.shown)
  expect in_bramstow(1, help) == :filled("Then east ", "to the beacon.")
  expect in_bramstow(8, help) == :filled("And on ", "to the hoar stone on the salt way.")
}

test "once its holes are filled, a worn copy reads like the fair one" (number: ParishNumber) {
  charter = Parish(number).bounds.charter
  holes = holes_in(charter, :worn)
  for step in holes {
    :filled(before, added) = wording_of(charter, holes, step, :told) else panic("he has helped")
    expect before + added == charter.sentence(step)
  }
}
