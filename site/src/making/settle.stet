// Decides what stands at each site. The markers get rivals of their own kind nearby, so that a
// clause's other words matter, and modern lookalikes, so that a walker has to look twice.
import random { Rng }
import ../rules/aging { Feature }
import ../rules/circuit { after }
import ../rules/heading { Heading }
import ../rules/land { Kind, Landmark }
import ../rules/point { Point, sight }
import ../rules/trace { Trace }
import ./earthworks { Layout }
import ./terrain { Site, pick }

const dry_kinds = Kind.all.filter(kind => not kind.needs_water)
const modern_things = Trace.all.filter(thing => thing.was is none)
const nearly_in_sight = sight + 60

// A parish has at most one of each of these, so it's kept for a place where it could mislead.
const one_of_a_kind = [Trace.milestone, :war_memorial, :jubilee_oak]

// Each landmark has a site at the same position. The markers come first, in order.
pub data Settlement {
  landmarks: List<Landmark> = [],
  sites: List<Site> = [],
  newcomers: List<Feature> = [],
}

// What a walker will be looking for, and from where.
data Search { from: Point, target: Landmark }

pub fn settle(layout: Layout, edit rng: Rng) -> Settlement {
  var settled = Settlement {}, unused = copy dry_kinds
  rng.shuffle(edit unused)
  for site in layout.markers {
    settled.add(
      site,
      if site.is_wet() { wet_kind(site, edit rng) } else { unused.pop() else :thorn },
    )
  }

  count = layout.markers.size
  searches = List.filled_by(count, step => {
    Search { from: layout.markers[step].at, target: settled.landmarks[after(step, count)] }
  })

  for site in layout.spare {
    settled.fill(site, searches.filter(it => it.from.is_within(nearly_in_sight, site.at)), edit rng)
  }

  settled
}

fn Settlement.add(edit self, site: Site, kind: Kind) {
  @landmarks.push(Landmark { at: site.at, kind })
  @sites.push(site)
}

fn Settlement.fill(edit self, site: Site, searches: [Search], edit rng: Rng) {
  kind = if site.is_wet() { wet_kind(site, edit rng) } else { rival_kind(searches, edit rng) }
  is_confusing = searches.any(search => search.could_end_at(site.at, kind))
  if site.is_wet() {
    if site.setting == :crossing or not is_confusing { @add(site, kind) }
  } else if is_confusing or rng.chance(0.15) {
    var thing = newcomer(kind, site, edit rng) else return
    is_wanted =
      searches.any(it => it.target.kind == kind) and not @newcomers.any(it => it.trace == thing)
    if one_of_a_kind.has(thing) and not is_wanted { thing = commonplace_thing(site) }
    @newcomers.push(Feature { at: site.at, trace: thing, since: year_built(thing) })
  } else {
    @add(site, kind)
  }
}

fn Search.could_end_at(self, at: Point, kind: Kind) -> Bool {
  kind == @target.kind and Heading.between(@from, @target.at).could_mean(Heading.between(@from, at))
}

fn wet_kind(site: Site, edit rng: Rng) -> Kind {
  if site.setting == :crossing {
    :ford
  } else {
    pick([Kind.ford, :mill, :mill, :weir, :weir], edit rng)
  }
}

fn rival_kind(searches: [Search], edit rng: Rng) -> Kind {
  sought = searches.map(search => search.target.kind).filter(kind => not kind.needs_water)
  if not sought.is_empty() and rng.chance(0.3) {
    pick(sought, edit rng)
  } else {
    pick(dry_kinds, edit rng)
  }
}

fn newcomer(in_place_of: Kind, site: Site, edit rng: Rng) -> Trace? {
  thing = lookalike(in_place_of) else pick(modern_things, edit rng)
  if thing.is_field_name and site.setting != :field { none } else { thing }
}

fn commonplace_thing(site: Site) -> Trace {
  choices = if site.setting == :field {
    [Trace.waterloo, :parson, :turnip, :hungry]
  } else {
    [Trace.barn, :scarecrow, :pillbox, :poplar_stump]
  }

  choices[site.at.x % choices.size]
}

table lookalike(kind: Kind) -> Trace? {
  :hollow_oak => :poplar_stump
  :forked_oak => :jubilee_oak
  :hoar_stone => :milestone
  :cross      => :war_memorial
  :mere       => :dew_pond
  :barrow     => :pillbox
  :beacon     => :pylon
  else        => none
}

table year_built(thing: Trace) -> Int {
  :parson       => 1720
  :milestone    => 1768
  :turnip       => 1780
  :hungry       => 1801
  :waterloo     => 1815
  :jubilee_oak  => 1897
  :war_memorial => 1920
  :barn         => 1930
  :pillbox      => 1940
  :dew_pond     => 1952
  :pylon        => 1961
  :poplar_stump => 2009
  else          => 2027
}
