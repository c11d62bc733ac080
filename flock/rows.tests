import math { tau }

test "a sine is within 3e-7" {
  for i in -2000..2000 {
    angles = Row.by(k => F32(i * lanes + k) / 8001.0)
    for k, sine in angles.sine_of_turns().at {
      expect F64(sine).is_near((F64(angles.at[k]) * tau).sin(), 3e-7)
    }
  }
}

test "packing keeps the lanes of the mask, in order" (mask: Mask) {
  kept = List.filled_by(lanes, k => k).filter(k => (mask >> k) & 1 != 0).map(k => F32(k))
  expect Row.by(k => F32(k)).packed(mask).at[..kept.size] == kept
}
