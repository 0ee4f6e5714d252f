// Opens the parish and the copy that the address names, and goes to others by changing it.
import router
import ../making/parish { ParishNumber, parish_count }
import ../rules/holes { Edition }
import ./game
import ./other_tabs
import ./saving
import ./shared_diary
import ./visit

pub fn go_to(next: ParishNumber, edition: Edition) {
  if next == visit.number and edition == game.edition { saving.make_latest() }
  router.push(address_of(next, edition))
}

pub fn go_elsewhere(edition: Edition) {
  go_to(((visit.number else 0) + Random.below(parish_count - 1)) % parish_count + 1, edition)
}

task follow_address {
  restart on router.query("parish"), edition_in_address()

  if number_in_address() is some(asked) {
    edition = edition_in_address()
    entry = shared_diary.value.entry_for(asked, edition)
    visit.open(asked, edition, entry)
    other_tabs.note_as_known(entry)
    saving.make_latest()
  } else if shared_diary.value.entries.last() is some(latest)
      and ParishNumber.of(latest.parish) is some(parish) {
    router.replace(address_of(parish, latest.edition))
  } else {
    router.replace(address_of(Random.below(parish_count) + 1, :fair))
  }
}

fn number_in_address() -> ParishNumber? {
  ParishNumber.of(try (try router.query("parish")).to_int())
}

fn edition_in_address() -> Edition {
  if router.query("copy") == "worn" { :worn } else { :fair }
}

fn address_of(parish: ParishNumber, edition: Edition) -> Href {
  match edition {
    :fair => "?parish={parish}"
    :worn => "?parish={parish}&copy=worn"
  }
}
