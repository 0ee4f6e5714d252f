// Trees, and what they leave behind.
import ./shapes { Picture, crown, dots, oval }

const stump: Picture = [
  (:bark, "M-23 14q8-3 8-20h30q0 17 8 20l-11-1l-5 4l-7-3l-8 3l-4-4z"),
  (:sawn, oval(0, -6, 15, 7)),
  (:ink, "M-8 3v7M1 5v6M9 3v6"),
]

pub const hollow_oak: Picture = [
  (:bark, "M-16 16q7-7 5-30h22q-2 23 5 30z"),
  (:dark_fill, "M-5 16q-2-15 5-20q7 5 5 20z"),
  (:leaf, crown(0, -24, 26, 15, 10)),
  (:shine, crown(-7, -29, 12, 6, 6)),
  (:brown_dots, dots([(-15, -17), (4, -16), (16, -24), (9, -31)])),
]

pub const hollow_stump: Picture =
  stump + [(:dark_fill, oval(0, -6, 10.5, 4.5)), (:dark_fill, "M-4 15q0-10 4-11q4 1 3 11z")]

pub const poplar_stump: Picture = stump + [(:ink, oval(0, -6, 9, 4) + oval(0, -6, 3.5, 1.5))]

pub const forked_oak: Picture = [
  (:bark, "M-10 16q5-6 4-14l-12-18h8l10 13l10-13h8l-12 18q-1 8 4 14z"),
  (:leaf, crown(-16, -24, 13, 12, 7)),
  (:leaf, crown(16, -26, 13, 13, 7)),
  (:shine, crown(-19, -28, 6, 4, 5) + crown(13, -31, 6, 4, 5)),
  (:brown_dots, dots([(-12, -19), (21, -23), (12, -19)])),
]

pub const fallen_fork: Picture = [
  (:bark, "M-20-3l20-1l22-13l4 6l-18 12l20 7l-3 7l-25-8l-20 2z"),
  (:sawn, oval(24, -14, 2.5, 3.5) + oval(26.5, 11.5, 2.5, 3.5)),
  (:mud, crown(-22, 2, 5, 13, 7)),
  (:ink, "M-12 1h12M4-2l10-6M7 5l10 3M-27-5l-5-4M-28 3h-6M-27 10l-5 4M12-11l-1-8"),
]

pub const twin_stumps: Picture = [
  (:bark, "M-26 14q7-4 4-20h18l4 9l4-13h18q-3 20 4 24l-13-1l-6 4l-7-3l-8 3l-5-4z"),
  (:sawn, oval(-13, -6, 9, 4.5) + oval(13, -10, 9, 4.5)),
  (:ink, oval(-13, -6, 4, 1.5) + oval(13, -10, 4, 1.5) + "M-13 3v6M12 0v8"),
]

pub const jubilee_oak: Picture = [
  (:bark, "M-4 14l1-26h6l1 26z"),
  (:leaf, crown(0, -21, 17, 14, 9)),
  (:shine, crown(-4, -26, 8, 5, 5)),
  (:ink, "M-15 6h30M-15 15h30M-15 2v16M-9 2v16M-3 2v16M3 2v16M9 2v16M15 2v16"),
]

pub const thorn: Picture = [
  (:bark, "M-16 16q7-5 3-13q0-8 10-15l7 1q-11 8-10 13q4 8 1 14z"),
  (:ink, "M-13 3l-8-7m4 3v-5m0 5l-5 1M-5-2l12 2m-5-1l3-4m-3 4l2 4"),
  (:dark_leaf, crown(6, -18, 21, 9, 10)),
  (:white_dots, dots([(-8, -18), (-2, -23), (2, -15), (8, -22), (13, -15), (19, -20)])),
]

pub const may_thicket: Picture = [
  (:ink, "M-22-4l-7-8m3 4l-5 1M20-6l7-9m-3 4l5 1M2-18l1-9m0 4l4-2"),
  (:blossom, crown(0, -9, 14, 10, 8)),
  (:blossom, crown(-14, 4, 12, 9, 7)),
  (:blossom, crown(13, 5, 13, 10, 7)),
  (:green_line, "M-6-11l2 2M4-13l2-1M-18 2l2 2M-11 7l2-1M9 3l2 2M17 7l2-2M16 0l2 1M-12 0h1"),
]

pub const apple_tree: Picture = [
  (:bark, "M-6 16q4-10 1-24h9q-2 14 2 24z"),
  (:leaf, crown(0, -17, 19, 14, 9)),
  (:red_dots, dots([(-12, -15), (-6, -24), (-1, -12), (6, -22), (12, -13), (12, 15), (-13, 14)])),
]

pub const orchard: Picture =
  [(-12, -14), (12, -14), (-21, 4), (0, 4), (21, 4)].flat_map(((x, y)) => fruit_tree(x, y))

fn fruit_tree(x: Int, y: Int) -> Picture {
  [
    (:timber, "M{x} {y}v13"),
    (:leaf, crown(F64(x), F64(y), 8, 7, 6)),
    (:red_dots, dots([(x - 3, y + 1), (x + 3, y - 2)])),
  ]
}

pub const willow: Picture = [
  (:bark, "M-7 17q4-10 2-28h10q-2 18 2 28z"),
  (
    :silver_leaf,
    "M-26 12q-5-48 26-48t26 48l-5-8l-3 9l-5-13l-3 6l-5-14l-5 5l-5-5l-5 14l-3-6l-5 13l-3-9z",
  ),
  (:green_line, "M-7-29q-12 8-13 27M7-29q12 8 13 27M-3-24q-7 7-8 18M3-24q7 7 8 18M0-20v9"),
]

pub const pollard: Picture = [
  (
    :green_line,
    "M-11-7l-15-17M-10-8l-9-23M-8-8l-2-26M-7-8l5-22M8-8l-3-23M9-8l4-26M11-8l10-22M12-7l15-14",
  ),
  (
    :silver_leaf,
    oval(-25, -24, 2, 4)
      + oval(-18, -31, 2, 4)
      + oval(-10, -34, 2, 4)
      + oval(5, -31, 2, 4)
      + oval(13, -34, 2, 4)
      + oval(22, -29, 2, 4),
  ),
  (:bark, "M-12 16q3-10-4-21q5-9 13-3l3 16l3-16q8-6 13 3q-7 11-4 21z"),
]
