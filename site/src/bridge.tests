import ./helpers { sure }

expect thresholds(1) == Thresholds { start: 120, stop: 84 }
expect thresholds(5) == Thresholds { start: 80, stop: 56 }
expect thresholds(9) == Thresholds { start: 40, stop: 28 }

// Writes a "Z" for each speed at which the bridge is buzzing, and a "." for the others.
fn listen(speeds: [Speed]) -> Text {
  var heard = "", is_buzzing = false
  for speed in speeds {
    is_buzzing = buzzes(is_buzzing, 0, sure(speed), thresholds(5))
    heard.add(if is_buzzing { "Z" } else { "." })
  }

  heard
}

test "a speed has to pass a threshold, and not just touch it" {
  expect listen([0, 80, 81, 56, 55, 80]) == "..ZZ.."
}

test "a hand that shakes around each threshold makes one unbroken buzz" {
  expect listen([78, 82, 77, 83, 76, 58, 54, 59, 53, 60]) == ".ZZZZZ...."
}
