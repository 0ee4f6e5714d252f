// The countryside before any landmark is put in it: its fields, hedges, brooks and lanes.
import random { Rng }
import ../rules/land { Brook, Way }
import ../rules/point { Point }
import ./lattice { Lattice, cells, middle }
import ./valley { Valley }

pub const village_yards = 215  // No landmark is this near the middle of the village.

// Landmarks are further apart than this, so that their pictures don't overlap.
const site_gap = 105

pub type Cover = wood | heath | meadow | pasture | ley | wheat | barley | plough

// A field has its `wild` cover until the year that it's cleared.
pub data Field { corners: List<Point>, wild: Cover, farmed: Cover, cleared: Int }
pub data Hedge { from: Point, to: Point, planted: Int }

// A place where a landmark could stand. A crossing is where a lane meets a brook.
pub type Setting = field | corner | roadside | brook | crossing
pub data Site { at: Point, setting: Setting }

pub data Terrain {
  village: Point,
  fields: List<Field>,
  hedges: List<Hedge>,
  brooks: List<Way>,
  lanes: List<List<Point>>,
  sites: List<Site>,
}

pub fn Field.cover_in(self, year: Int) -> Cover {
  if year < @cleared { @wild } else { @farmed }
}

pub fn Site.is_wet(self) -> Bool { @setting is :brook | :crossing }

pub fn Terrain.new(edit rng: Rng) -> Terrain {
  grid = Lattice(edit rng)
  plan = Valley(edit rng)
  fields = lay_fields(grid, plan, edit rng)
  Terrain {
    village: grid.node(middle, middle),
    hedges: plant_hedges(grid, plan, edit rng),
    brooks: name_brooks(grid, plan, edit rng),
    lanes: lay_lanes(grid, plan),
    sites: spread_out(possible_sites(grid, plan, fields, edit rng), grid.node(middle, middle)),
    fields,
  }
}

pub fn pick<T: Copy>(choices: [T], edit rng: Rng) -> T { choices[rng.below(choices.size)] }

fn lay_fields(grid: Lattice, plan: Valley, edit rng: Rng) -> List<Field> {
  var fields = List<Field>()
  for row in 0..cells {
    for column in 0..cells {
      var wild = pick([Cover.wood, :wood, :heath, :heath, :pasture], edit rng)
      var farmed =
        pick([Cover.pasture, :pasture, :ley, :ley, :wheat, :barley, :plough, wild], edit rng)
      if plan.cuts_cell(column, row) { (wild, farmed) = (:meadow, :meadow) }

      // The farmland spreads outward from the village, which has always had its green.
      remoteness = ((column - middle) * 2 + 1).abs() + ((row - middle) * 2 + 1).abs()
      if remoteness == 2 { (wild, farmed) = (:pasture, :pasture) }
      cleared = 900 + remoteness * 32 + rng.below(240)
      fields.push(Field { corners: grid.cell(column, row), wild, farmed, cleared })
    }
  }

  fields
}

fn plant_hedges(grid: Lattice, plan: Valley, edit rng: Rng) -> List<Hedge> {
  var hedges = List<Hedge>()
  for line in 1..cells {
    for step in 0..cells {
      for (start, end) in [((line, step), (line, step + 1)), ((step, line), (step + 1, line))] {
        if plan.has_water(start.0, start.1) and plan.has_water(end.0, end.1) { continue }
        if plan.has_lane(start.0, start.1) and plan.has_lane(end.0, end.1) { continue }
        (from, to) = (grid.node(start.0, start.1), grid.node(end.0, end.1))
        hedges.push(Hedge { from, to, planted: rng.between(1450, 1840) })
      }
    }
  }

  hedges
}

fn name_brooks(grid: Lattice, plan: Valley, edit rng: Rng) -> List<Way> {
  names = rng.sample(Brook.all, 2)
  var brooks = List<Way>()
  for index, columns in [plan.main_brook, plan.tributary] {
    through = List.filled_by(columns.size, row => grid.node(columns[row], row))
    brooks.push(Way { course: :brook(names[index]), through })
  }

  brooks
}

fn lay_lanes(grid: Lattice, plan: Valley) -> List<List<Point>> {
  var lanes = plan.lane_rows.map(row => List.filled_by(cells + 1, column => grid.node(column, row)))
  lanes.push(List.filled_by(middle + 1, row => grid.node(middle, row)))
  lanes
}

fn possible_sites(grid: Lattice, plan: Valley, fields: [Field], edit rng: Rng) -> List<Site> {
  var sites = List<Site>()
  for row in 1..cells {
    for column in 1..cells {
      site = site_at_node(
        grid.node(column, row),
        plan.has_water(column, row),
        plan.has_lane(column, row),
      )
      if rng.chance(likelihood(site.setting)) { sites.push(site) }
    }
  }

  for field in fields {
    if field.farmed is :wood | :meadow or not rng.chance(likelihood(:field)) { continue }
    [a, b, c, d] = field.corners else panic("a field has four corners")
    sites.push(Site { at: a.toward(c, 0.5).toward(b.toward(d, 0.5), 0.5), setting: :field })
  }

  sites
}

fn site_at_node(at: Point, has_water: Bool, has_lane: Bool) -> Site {
  if has_water {
    return Site { at, setting: if has_lane { :crossing } else { :brook } }
  }

  if has_lane { return Site { at: at.moved(46, -48), setting: :roadside } }
  Site { at, setting: :corner }
}

table likelihood(setting: Setting) -> F64 {
  :crossing        => 1.0
  :brook or :field => 0.8
  else             => 0.4
}

// Drops the sites that are in the village or too near another. Those in a brook have first claim.
fn spread_out(sites: [Site], village: Point) -> List<Site> {
  var kept = List<Site>()
  for site in sites.sorted_by(it => (it.setting != :crossing, not it.is_wet())) {
    if site.at.is_within(village_yards, village) { continue }
    if not kept.any(other => other.at.is_within(site_gap, site.at)) { kept.push(site) }
  }

  kept
}
