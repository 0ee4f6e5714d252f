// What stands in a brook. The water, which the map draws, runs down the middle of each picture.
import ./shapes { Picture, dots, oval, tufts }

const ruts: Picture = [
  (:sawn, "M-8-7l-21 2v10l21 3zM8-7l21 2v10l-21 3z"),
  (:ink, "M-26-1h14M-26 3h14M12-1h14M12 3h14"),
]

pub const ford: Picture =
  ruts + [(:white_dots, dots([(-4, -4), (3, -3), (-1, 1), (4, 4), (-4, 5)]))]

pub const stepping_stones: Picture = [
  (:water, oval(0, 0, 21, 11)),
  (
    :stone,
    oval(-20, 2, 4.5, 3.5)
      + oval(-10, -1, 4, 3.5)
      + oval(0, 1, 4, 3.5)
      + oval(10, -1, 4, 3.5)
      + oval(20, 1, 4.5, 3.5),
  ),
]

pub const footbridge: Picture = ruts + [
  (:sawn, "M-20-9q20-8 40 0v-5q-20-8-40 0z"),
  (:timber, "M-19-13v-10q19-8 38 0v10M-7-18v-8M7-18v-8"),
]

pub const road_bridge: Picture = [
  (:sawn, "M-26-6q26-9 52 0v13h-52z"),
  (:stone, "M-27-6v-5q27-11 54 0v5q-27-10-54 0z"),
  (:stone, "M-27 18v-11q27-11 54 0v11h-17q-1-11-10-11t-10 11z"),
  (:ink, "M-22 11h6M16 11h6M-10 7l2 3M10 7l-2 3M0 3v4"),
]

pub const mill: Picture = [
  (:plaster, "M4 14v-24h27v24z"),
  (:thatch, "M0-9l7-15h21l7 15z"),
  (:dark_fill, "M19 14v-12h7v12z"),
  (:bark, oval(0, 4, 13, 13)),
  (:water, oval(0, 4, 9, 9)),
  (:pole, "M-15 4h30M0-11v30M-11-7l22 22M11-7l-22 22"),
]

pub const millstone: Picture = [
  (:old_stone, "M8 12v-32h7v6h6v8h7v7h5v11z"),
  (:plaster, oval(8, 6, 11, 11)),
  (:dark_fill, "M6 4h4v4h-4z"),
  (:ink, "M8 1l3-5M13 6l5 3M8 11l-3 5M3 6l-5-3M12 2l5-1M12 10l1 5M4 10l-5 1M4 2l-1-5"),
  (:green_line, tufts([(27, 16)])),
]

pub const mill_house: Picture = [
  (:brick, "M4 16v-36l14-11l14 11v36z"),
  (:slate, "M1-19l17-15l17 15l-3 2l-14-11l-14 11z"),
  (:plaster, "M15-23h6v8h-6zM9-11h5v5h-5zM22-11h5v5h-5zM22 16v-11h6v11z"),
  (:ink, "M4-3a9 9 0 0 1 0 18M18-15v7"),
]

pub const weir: Picture = [
  (:water, oval(0, 0, 21, 16)),
  (:sawn, "M-20-12l17 12v7l-17-12zM20-12l-17 12v7l17-12z"),
  (:pole, "M-20-15v11M-12-9v11M20-15v11M12-9v11"),
  (:thatch, "M-5 3h10l-3 16h-4z"),
]

pub const stakes: Picture = [
  (:water, oval(0, 0, 21, 16)),
  (:ripple, "M-18-3h6M12-3h6M-4 12h8"),
  (:pole, "M-15-13v9M-10-7v8M-5-2v8M0 3v8M5-2v8M10-7v8M15-13v9"),
]
