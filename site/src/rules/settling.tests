import ./samples { cam_of }

// No cam on the page slows its follower in the last half degree, so this one is turned on its
// shaft.
test "a pull in the turn's last step throws the follower into the next turn" {
  ramp = cam_of(:ramp, 90, 60, 120).turn()
  turn = List.filled_by(720, step => ramp[(step + 181) % 720])
  path = journey(turn, 300, 4)
  expect path.size == 720
  expect path[719] is :leaving(_) and path[0] is :flying(_) and path[46] is :landed(_)
}

test "a seam is a micrometer for any known pattern, and in the end wider than any throw" {
  expect widest_seam(0) == 1.0 and widest_seam(32) == 1.0 and widest_seam(33) == 1.2
  expect widest_seam(32 + 70) > 200_000.0
}
