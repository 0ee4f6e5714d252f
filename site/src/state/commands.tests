// The simulated browser has only one keyboard layout, so these build their own events.

test "walking south on a Bépo keyboard doesn't take back a mark" {
  expect order_for(KeyEvent { key: "u", code: "KeyS" }) is none
}

test "on any layout, a key gives the order for its letter unless it's one that walks" {
  command = all[each(0..all.size)]
  position = Char(u8(each(65..91)))
  order = order_for(KeyEvent { key: command.keys, code: "Key{position}" })
  if "WASD".contains("{position}") { expect order is none } else { expect order == command.id }
}
