// The simulated browser has only one keyboard layout, so these build their own events.

test "walking south on a Bépo keyboard doesn't take back a mark" {
  expect order_for(KeyEvent { key: "u", code: "KeyS" }) is none
}
