// Mounds, pits, pools and springs.
import ./shapes { Picture, crown, dots, oval, tufts }

const mound: Picture = [
  (:turf, "M-28 11q10-21 28-21t28 21q-28 11-56 0z"),
  (:green_line, "M-19 10l4-7M-10 12l2-8M0 13v-8M10 12l-2-8M19 10l-4-7"),
]

const knoll: Picture = [(:turf, "M-30 16q14-3 21-18h18q7 15 21 18z")]

pub const barrow: Picture = mound + [(:dark_fill, oval(8, -1, 3, 2))]

pub const crop_ring: Picture = [
  (:leaf, oval(0, 1, 27, 17)),
  (:thatch, oval(0, 1, 20, 11.5)),
  (:brick, "M-3 6q-5-6-1-9l-1-2h10l-1 2q4 3-1 9z"),
]

pub const pine_clump: Picture = mound + [
  (:timber, "M-13-3v-12M0-5v-14M13-3v-12"),
  (:dark_leaf, "M-22-12l9-20l9 20zM4-12l9-20l9 20z"),
  (:dark_leaf, "M-10-16l10-25l10 25z"),
]

pub const pillbox: Picture = [
  (:stone, "M-22 9v-14h44v14l-11 6h-22z"),
  (:turf, "M-24-4q24-21 48 0l-13 4h-22z"),
  (:dark_fill, "M-7 4h14v3h-14z"),
  (:ink, "M-11 0v15M11 0v15"),
]

pub const beacon: Picture = knoll + [
  (:timber, "M0 2v-24M-7 1l7-11l7 11"),
  (:brick, "M-7-28q-2-7 3-11q0 5 3 5q-1-7 4-10q6 9 4 16z"),
  (:pole, "M-10-31l4 9h12l4-9M-3-30l1 8M3-30l-1 8M-9-28h18"),
]

pub const trig_pillar: Picture = knoll + [
  (:plaster, "M-7 2l3-22h8l3 22z"),
  (
    :dark_fill,
    oval(0, -10, 1.5, 1.5) + oval(-10, 10, 4, 2) + oval(9, 9, 3.5, 2) + oval(0, 13, 2.5, 1),
  ),
]

pub const wolf_pit: Picture = [
  (:mud, oval(0, 2, 25, 15)), (:dark_fill, oval(0, 3, 19, 10)), (:sawn, "M-2 8v-28h4v28z"),
  (:brick, oval(0, -21, 4, 3)),
]

pub const nettle_dell: Picture = [
  (:turf, oval(0, 2, 26, 15)),
  (:dark_leaf, oval(0, 4, 18, 9)),
  (:leaf, crown(-9, 4, 5, 5, 6) + crown(9, 3, 5, 5, 6)),
  (:ink, "M-22-2l4 2M-13-9l2 4M0-11v4M13-9l-2 4M22-2l-4 2"),
  (:plaster, "M-7 17v-6l3 3l2-3l2 3l2-3l2 3l3-6l1 9z"),
]

const shore = "M-27 3q-2-13 15-14q10-5 23-1q19 2 16 15q-3 13-22 12q-29 4-32-12z"

const rushes: Picture = [
  (:green_line, tufts([(-25, 3), (-15, -8), (17, -7), (25, 7), (-12, 17)])),
  (:brown_dots, dots([(-25, -8), (-15, -19), (17, -18), (25, -4), (-12, 6)])),
]

pub const mere: Picture = [(:water, shore), (:ripple, "M-8-2h11M3 6h11")] + rushes

pub const rushy_hollow: Picture = [(:silver_leaf, shore), (:mud, oval(3, 3, 12, 5))] + rushes

pub const dew_pond: Picture = [
  (:plaster, oval(0, 2, 24, 15)), (:water, oval(0, 2, 19, 11)), (:ripple, "M-9-1h10M0 6h9"),
]

pub const spring: Picture = [
  (:old_stone, "M-22 5l3-16l13-9l16 3l10 11l2 11z"),
  (:dark_fill, "M-7 5q0-13 7-13t7 13z"),
  (:water, "M-4-1h8l2 6q16 2 13 8q-17 9-37 1q-3-7 12-9z"),
  (:ripple, "M0 1v6M-9 12q9 4 18 0"),
]

pub const trough: Picture = [
  (:water, oval(12, 15, 15, 4)),
  (:stone, "M-22 11v-13l6-8h33l5 8v13z"),
  (:water, "M-17-3l3-4h29l2 4h-3v17h-5v-17z"),
]

pub const pump: Picture = [
  (:water, oval(-11, 14, 13, 4)),
  (:pole, "M5-21q12-3 14 20M0-12h-10v4"),
  (:dark_leaf, "M-4 15l2-4v-33l5-6l5 6v33l2 4z"),
  (:water, "M-10-4q-5 9 0 9t0-9z"),
]
