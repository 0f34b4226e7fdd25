test "each tunnel's gates are in order, well apart, and inside it" {
  course = each(Course.all)
  var last_x = 0
  for gate in course.gates() {
    expect last_x + 2000 <= gate.x and F64(gate.x + 2000) <= course.length * 100.0
    expect gate.y - gate.largest >= 0 and gate.y + gate.largest <= 700
    last_x = gate.x
  }
}

expect [-170, 0, 70, 330, 500].map(puff_number) == [-1, 0, 1, 2, 3]
