const hoop = Gate { kind: :hoop, x: 0, y: 300, smallest: 50, largest: 110 }
const signal = Gate { kind: :signal, x: 0, y: 300, smallest: 140, largest: 220 }

fn said(gate: Gate, y: Centimeters, radius: Radius) -> Text {
  gate.judge(Outline { x: 0, y, radius }).words()
}

test "a hoop takes any ring that's wholly inside it" {
  expect said(hoop, 300, each(50, 110)) == "cleared"
  expect said(hoop, each(240, 360), 50) == "cleared"
}

test "a missed hoop says why" {
  expect said(hoop, each(300, 360), 111) == "missed on size: too wide"
  expect said(hoop, 361, 50) == "missed on position: too high"
  expect said(hoop, 239, 50) == "missed on position: too low"
  expect said(hoop, 361, 111) == "missed on size and position: too wide, too high"
}

test "a signal takes a ring that has its top and bottom in the beams" {
  expect said(signal, 300, each(140, 220)) == "cleared"
  expect said(signal, each(260, 340), 180) == "cleared"
}

test "a missed signal says why" {
  expect said(signal, 300, 139) == "missed on size: too tight"
  expect said(signal, 340, 221) == "missed on size: too wide"
  expect said(signal, 311, each(150, 210)) == "missed on position: too high"
  expect said(signal, 259, 50) == "missed on size and position: too tight, too low"
}

test "a miss on both counts says which way each was wrong" {
  (radius, size) = each((139, "too tight"), (221, "too wide"))
  (y, position) = each((259, "too low"), (341, "too high"))
  expect said(signal, y, radius) == "missed on size and position: {size}, {position}"
}
