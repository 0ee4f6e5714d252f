// Things that people have put up since.
import ./shapes { Picture, crown, oval }

// A field's name is shown by its gate.
pub const gate: Picture = [
  (:timber, "M-20-9h40M-20-1h40M-20 7h40M-20 7l40-16"),
  (:bark, "M-24 13v-27h5v27zM19 13v-27h5v27z"),
  (:plaster, "M-11-13h22v9h-22z"),
  (:ink, "M-7-8.5h5m2 0h7"),
]

pub const inn: Picture = [
  (:plaster, "M-27 15v-23h35v23z"),
  (:brick, "M-30-7l6-14h29l6 14z"),
  (:dark_fill, "M-13 15v-12h7v12zM-23-2h5v6h-5zM-1-2h5v6h-5z"),
  (:pole, "M31 15v-40h-18"),
  (:plaster, "M13-22h15v17h-15z"),
  (:bark, "M18-7v-7h5v7z"),
  (:leaf, crown(20.5, -16, 5, 3, 5)),
]

pub const barn: Picture = [
  (:thatch, "M-20 14v-22h26v8h12v14z"),
  (:ink, "M-20 0h26M-20 7h38M-7-8v22M6 0v14"),
  (:pole, "M-23 15v-27M23 15v-27"),
  (:slate, "M-26-10q26-24 52 0z"),
]

pub const pylon: Picture = [
  (
    :ink,
    "M-12 17l9-40l3-15l3 15l9 40l-21-12l15-11l-10-10h8l-10 10l15 11zM-16-16h32l-16-6zM-12-26h24l-12-5zM-16-16v4M16-16v4M-12-26v4M12-26v4",
  ),
]

pub const scarecrow: Picture = [
  (:timber, "M0 17v-30M-19-10h38"),
  (:slate, "M-14-13h28v6h-7l2 14l-5-3l-4 4l-4-4l-5 3l2-14h-7z"),
  (:thatch, oval(0, -18, 5, 5)),
  (:dark_fill, "M-9-21l5-2l1-6h6l1 6l5 2z"),
]
