test "Valparaiso is 99 km from Santiago, to the west and north, and below its horizon" {
  offset = Place(-33.45, -70.67, 570.0).offset_to(Place(-33.05, -71.62, 10.0))
  expect offset.length().is_near(98.9, 0.1)
  expect offset.x.is_near(-88.5, 0.1) and offset.y.is_near(44.1, 0.1)
  expect offset.z.is_near(-1.3, 0.1)
}

expect Place(0.0, 179.5, 0.0).offset_to(Place(0.0, -179.5, 0.0)).x.is_near(111.2, 0.1)

expect Place(-23.0, -68.0, 0.0).offset_to(Place(-23.0, -68.0, 5000.0)).z.is_near(5.0, 1e-9)

test "a zenith leads back to its place, with a longitude from -180 to 180" {
  from = Place(each(-31.6, 90.0), each(-71.2, 179.0), 3000.0)
  (latitude, longitude) = from.degrees_under(from.zenith_of(Place(-33.0, 289.0, 500.0)))
  expect latitude.is_near(-33.0, 1e-9) and longitude.is_near(-71.0, 1e-9)
}
