test "a rested walker keeps to the signposts" {
  walker = Walker {
    km_per_hour: 4.0,
    meters_up_per_hour: 300.0,
    meters_down_per_hour: 500.0,
    tiring: 20.0,
  }

  expect walker.usual_seconds(Terrain { km: 8.0 }) == 2.0 * 3600.0
  expect walker.usual_seconds(Terrain { km: 8.0, meters_up: 900.0 }) == 4.0 * 3600.0
  expect walker.usual_seconds(Terrain { km: 8.0, meters_down: 500.0 }) == 2.5 * 3600.0
}
