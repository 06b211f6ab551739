const corner = Place { east: 0, north: 0 }

test travel_ms {
  corner, corner, :p                       => 1666
  corner, corner, :s                       => 2857
  corner, Place { east: 24, north: 0 }, :p => 4333
  corner, Place { east: 0, north: 24 }, :s => 7428
}

test "a travel time is the straight path over the speed" (from: Place, to: Place) {
  path_km = F64(from.east - to.east).hypot(F64(from.north - to.north)).hypot(10.0)
  expect (F64(travel_ms(from, to, :p)) - path_km / 6.0 * 1000.0).abs() < 1.5
  expect (F64(travel_ms(from, to, :s)) - path_km / 3.5 * 1000.0).abs() < 1.5
}

test "the edge is the outermost ring of the grid" {
  expect Place { east: each(0, 199), north: 70 }.is_on_edge()
  expect Place { east: 70, north: each(0, 199) }.is_on_edge()
  expect not Place { east: 1, north: 198 }.is_on_edge()
}
