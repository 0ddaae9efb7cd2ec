// The leak that most tests use. At 1,000 m/s, each millisecond of delay is half a meter.
pub fn mill_lane() -> Leak {
  Leak {
    pipe: Pipe {
      street: "Mill Lane",
      description: "150 mm cast iron",
      zero_point: "Valve V-12",
      length: 120,
    },
    settings: Settings { speed: 1_000, margin: 2, limit: 3 },
  }
}
