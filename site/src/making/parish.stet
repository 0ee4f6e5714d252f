// Makes a whole parish from its number. The same number always gives the same parish.
import random { Rng }
import ../rules/aging { Fate, first_change, last_change }
import ../rules/bounds { Bounds, History }
import ../rules/land { Kind, Land }
import ./earthworks { lay_out }
import ./route { propose_route }
import ./scribe { write_charter }
import ./settle { settle }
import ./terrain { Setting, Terrain, pick }

pub const parish_count = 9999
pub const today = 2027

pub type ParishNumber = Int where 1 <= it <= parish_count

pub data Parish { name: Text, king: Text, year: Int, terrain: Terrain, bounds: Bounds }

const grants = [
  ("Athelstan", 935), ("Edmund", 945), ("Eadred", 950), ("Edgar", 970), ("Ethelred", 995),
  ("Cnut", 1020),
]

// Tries landscapes until one has a charter that keeps the rules, which seldom takes many.
pub fn Parish.new(number: ParishNumber) -> Parish {
  var rng = random.new(number)
  name = village_name(edit rng)
  (king, year) = pick(grants, edit rng)
  loop {
    ground = Terrain(edit rng)
    if survey(ground, edit rng) is some(found) {
      return Parish { name, king, year, terrain: ground, bounds: found }
    }
  }
}

// Writes the charter for the land as it was, and then lets the centuries pass.
fn survey(ground: Terrain, edit rng: Rng) -> Bounds? {
  markers = try propose_route(ground, edit rng)
  layout = try lay_out(ground, markers, edit rng)
  settled = settle(layout, edit rng)
  old_land = Land { landmarks: settled.landmarks, ways: layout.ways }
  charter = try write_charter(old_land, List.filled_by(layout.markers.size, id => id), edit rng)

  var histories = List<History>()
  for id, landmark in settled.landmarks {
    fate = choose_fate(landmark.kind, settled.sites[id].setting, edit rng)
    histories.push(History { fate, year: rng.between(first_change, last_change) })
  }

  Bounds.aged(charter, histories, settled.newcomers)
}

// A lane needs its bridge and an inn its lane, and only a field can be left with a name.
fn choose_fate(kind: Kind, setting: Setting, edit rng: Rng) -> Fate {
  if setting == :crossing or (setting == :field and rng.chance(0.36)) { return :remembered }
  if rng.chance(0.2) { return :endured }
  if kind == :hollow_oak {
    return if setting == :roadside { :altered } else { :ruined }
  }

  pick([Fate.ruined, :altered], edit rng)
}

fn village_name(edit rng: Rng) -> Text {
  head = pick(
    [
      "Ash", "Bram", "Chad", "Dun", "Ever", "Farn", "Hazel", "Kings", "Lang", "Mar", "Nether",
      "Pen", "Rad", "Stan", "Tid", "Wen",
    ],
    edit rng,
  )
  tail = pick(
    ["bury", "combe", "cote", "field", "ham", "hurst", "ley", "stow", "wick", "worth"],
    edit rng,
  )
  dignity = pick(["", "", "", " Abbas", " Magna", " Parva", " Regis", " St Mary"], edit rng)
  "{head}{tail}{dignity}"
}
