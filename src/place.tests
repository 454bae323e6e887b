fn km(a: (Latitude, Longitude), b: (Latitude, Longitude)) -> F64 {
  Place { latitude: a.0, longitude: a.1 }.km_to(Place { latitude: b.0, longitude: b.1 }).round()
}

expect km((-36.8485, 174.7633), (-41.2865, 174.7762)) == 493.0  // Auckland to Wellington
expect km((-44.0, 179.9), (-44.0, -179.9)) == 16.0
expect km((-44.0, 170.0), (-44.0, 170.0)) == 0.0
