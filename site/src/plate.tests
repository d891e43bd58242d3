// The proofs count in notches, and stop before those are turned into degrees.
test "a snapshot is drawn a whole number of gaps from the real disc" (
  disc: Disc,
  rate: Rate,
  snapshot: u8,
) {
  real = 360.0 * F64(disc.speed) * F64(snapshot) / F64(rate)
  gap = 360.0 / F64(disc.markings)
  drawn = snapshot_degrees(disc, rate, snapshot)
  gaps_apart = (real - drawn) / gap
  expect 0.0 <= drawn < gap
  expect (gaps_apart - gaps_apart.round()).abs() < 0.000001
}
