// Lemmas for side.stet.

part of side

// In a rising chain, two left turns in a row make a left turn whichever middle corner is skipped.
proof fn turns_add_up(a: Corner, b: Corner, c: Corner, d: Corner) {
  require rises(a, b), rises(b, c), rises(c, d), bend(a, b, c) > 0, bend(b, c, d) > 0
  claim bend(a, b, d) > 0 and bend(a, c, d) > 0

  (first, second, third) = (b.value - a.value, c.value - b.value, d.value - c.value)
  skipping = first * (d.rate - c.rate) - (b.rate - a.rate) * third
  unfold bend(a, b, c)
  unfold bend(b, c, d)
  unfold bend(a, b, d)
  unfold bend(a, c, d)
  prove skipping * second == bend(a, b, c) * third + bend(b, c, d) * first
  prove skipping > 0
}

// A chain that's convex stays so if a new corner turns left from its last edge.
proof fn extends_convex(corners: [Corner], next: Corner) {
  require is_convex_chain(corners), corners.size > 0, rises(corners[corners.size - 1], next)
  require corners.size == 1 or bend(corners[corners.size - 2], corners[corners.size - 1], next) > 0
  claim is_convex_chain(corners + [next])

  last = corners.size - 1
  prove every i in 0..last { bend(corners[i], corners[last], next) > 0 } by {
    if i < last - 1 {
      turns_add_up(corners[i], corners[last - 1], corners[last], next)
    }
  }

  prove every j in 0..last {
    every i in 0..j { bend(corners[i], corners[j], next) > 0 }
  } by {
    turns_add_up(corners[i], corners[j], corners[last], next)
  }
}

proof fn drift_keeps_order(a: Corner, b: Corner, ticks: Int) {
  require a.value <= b.value, a.rate <= b.rate, ticks >= 0
  claim a.rate * ticks <= b.rate * ticks and drifted_value(a, ticks) <= drifted_value(b, ticks)
}

spec fn is_transposed(corners: [Corner], transposed: [Corner]) -> Bool {
  transposed.size == corners.size
    and every i, corner in transposed { corner == corners[corners.size - 1 - i].transposed() }
}

proof fn transposing_keeps_bend(a: Corner, b: Corner, c: Corner) {
  claim bend(c.transposed(), b.transposed(), a.transposed()) == bend(a, b, c)
}

proof fn transposing_keeps_convex(corners: [Corner], transposed: [Corner]) {
  require is_convex_chain(corners), is_transposed(corners, transposed)
  claim is_convex_chain(transposed)

  last = corners.size - 1
  prove every j in 0..=last {
    every i in 0..j { rises(transposed[i], transposed[j]) }
  } by {
    prove rises(corners[last - j], corners[last - i])
  }

  prove every k in 0..=last {
    every j in 0..k {
      every i in 0..j { bend(transposed[i], transposed[j], transposed[k]) > 0 }
    }
  } by {
    transposing_keeps_bend(corners[last - k], corners[last - j], corners[last - i])
  }
}
