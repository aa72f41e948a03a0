test "a wagon that turns back ends up facing the other way" {
  var pose = Pose { at: vec2(0, 0) }
  for k in 1..40 { pose.move_to(vec2(-F32(k), 0)) }
  expect pose.horse.x < -0.99 and pose.cart.x < -0.99
}

test "a wagon that stands still keeps its heading" {
  var pose = Pose { at: vec2(5, 5), horse: vec2(0, 1) }
  pose.move_to(vec2(5, 5))
  expect pose.horse == vec2(0, 1)
}
