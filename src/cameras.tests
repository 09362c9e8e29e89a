const radius = 6378.137

fn swath(camera: Camera, altitude: F64) -> F64 { 2.0 * radius * camera.reach(radius, altitude) }

test "Landsat's 15 degrees take in 186 km from 705 km up" {
  expect (swath(:field_of_view(15.0), 705.0) - 185.8).abs() < 0.1
  expect (swath(:swath(185.0), each(500.0, 900.0)) - 185.0).abs() < 1e-9
}

// From one radius up, the horizon is 60 degrees round the planet, and 30 from straight down.
test "no camera sees past the horizon" {
  camera = each(Camera.swath(1e6), Camera.field_of_view(60.0), Camera.field_of_view(180.0))
  expect (camera.reach(radius, radius).to_degrees() - 60.0).abs() < 1e-5
}

type Halvings = Int where 0 <= it <= 1000

test "rounding never takes a reach below 0" (degrees: FieldOfView, halvings: Halvings) {
  expect Camera.field_of_view(degrees).reach(radius, radius.ldexp(-halvings)) >= 0.0
}
