const pen = 1
const finger = 2
const second_finger = 3

test "between two fingers, the one that began the gesture counts" {
  var touching = Contacts()
  touching.land_finger(finger)
  expect touching.role_of(finger, none) == :free
  touching.land_finger(second_finger)
  expect touching.role_of(finger, finger) == :holding
  expect touching.role_of(second_finger, finger) == :waiting
}

test "a pen rests the finger that has the gesture only by touching the floor" {
  (is_on_floor, role) = each((true, Role.resting), (false, Role.holding))
  var touching = Contacts()
  touching.land_finger(finger)
  touching.land_pen(pen, is_on_floor)
  expect touching.role_of(finger, finger) == role
}

test "a finger that lands beside a pen rests until it lands again" {
  var touching = Contacts()
  touching.land_pen(pen, is_on_floor: false)
  touching.land_finger(finger)
  touching.lift(pen)
  expect touching.role_of(finger, none) == :resting
  touching.land_finger(finger)
  expect touching.role_of(finger, none) == :free
}
