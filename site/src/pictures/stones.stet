// Standing stones, crosses and walls.
import ./shapes { Picture, dots, oval, stone_ring, tufts }

pub const hoar_stone: Picture = [
  (:old_stone, "M-12 15l1-26l5-17l10-3l6 13l3 33z"),
  (:silver_leaf, oval(-3, -12, 3, 4) + oval(5, 3, 3, 2.5)),
  (:ink, "M3-25l1 9M-6 1v8"),
  (:green_line, tufts([(-16, 16), (17, 16)])),
]

pub const fallen_stone: Picture = [
  (:dark_fill, oval(-22, 8, 7, 3.5)),
  (:old_stone, "M-15 0l27-10l14 3l3 8l-5 6l-35 7l-5-6z"),
  (:ink, "M-15 1l5 6l33-7l5-1M-10 7v6"),
  (:silver_leaf, oval(9, -3, 4, 2)),
  (:green_line, tufts([(2, 17), (21, 13)])),
]

pub const gatepost: Picture = [
  (:timber, "M-6-5h32M-6 3h32M-6 11h32M26-8v23M-4 11l30-16"),
  (:old_stone, "M-25 15l1-22l5-17l9-2l5 12l2 29z"),
  (:silver_leaf, oval(-16, -9, 3, 4) + oval(-11, 5, 3, 2)),
]

pub const milestone: Picture = [
  (:plaster, "M-11 14v-20q11-14 22 0v20z"),
  (:ink, "M-6-5h12M-7 1h5l-3 8M5 9v-8l-4 6h6"),
  (:green_line, tufts([(-16, 15)])),
]

const steps: Picture = [(:stone, "M-22 17v-6h44v6z"), (:stone, "M-15 11v-6h30v6z")]

pub const cross: Picture = steps + [
  (:old_stone, oval(0, -24, 10, 10)),
  (:stone, "M-5 5l2-26h-11v-6h11v-11h6v11h11v6h-11l2 26z"),
  (:ink, "M-2 2l4-4l-4-4l4-4M2 2l-4-4l4-4l-4-4"),
]

pub const socket_stone: Picture = steps + [
  (:old_stone, "M-9 5v-8h18v8z"),
  (:stone, "M-5-3l1-14l3 3l2-5l3 5l1 11z"),
  (:ink, "M-2-5l4-6M2-5l-4-6"),
  (:green_line, tufts([(25, 17)])),
]

pub const war_memorial: Picture = [
  (:plaster, "M-2-2v-21h-8v-4h8v-8h4v8h8v4h-8v21z"),
  (:plaster, "M-12 16l2-18h20l2 18z"),
  (:ink, "M-5 3h10M-5 6h10M-5 9h7"),
  (:red_dots, dots([(12, 11), (16, 11), (18, 15), (14, 18), (10, 15)])),
]

pub const fold: Picture = [
  (:old_stone, "M-6 18c-30-4-30-34 6-34s36 30 6 34v-7c19-4 17-15-6-15s-25 11-6 15z"),
  (:stone, "M-6 12c-30-4-28-30 6-30s36 26 6 30v-4c20-4 18-21-6-21s-26 17-6 21z"),
  (:plaster, oval(0, 2, 6, 4)),
  (:dark_fill, oval(6, 2, 2, 2)),
]

pub const tumbled_ring: Picture = [(:turf, oval(0, 0, 19, 11)), (:stone, stone_ring(24, 15))]
