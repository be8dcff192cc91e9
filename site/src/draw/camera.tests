import ../rules/samples { at, two_rocks }

// The sample hole is 640 by 340 meters.
test "a wide picture has the hole in its middle, as large as will fit" {
  camera = Camera(two_rocks(), at(1300.0, 900.0))
  expect camera.place(at(-170.0, 0.0)) == at(10.0, 450.0)
  expect camera.place(at(470.0, 10.0)) == at(1290.0, 470.0)
}

test "a tall picture has the tee at the bottom" {
  camera = Camera(two_rocks(), at(360.0, 800.0))
  expect camera.place(at(0.0, 0.0)) == at(180.0, 550.0)
  expect camera.place(at(300.0, 170.0)) == at(350.0, 250.0)
}

expect Camera(two_rocks(), at(0.0, 0.0)).scale > 0.0
