// From the rules' micrometers and turns to the units that a designer reads.
import ../rules/cams { Micrometers }

pub type Millimeters = F64

pub fn millimeters(distance: Micrometers) -> Millimeters { distance / 1000.0 }

pub fn millimeters_a_second(velocity: Int, rpm: Int) -> F64 { F64(velocity * rpm) / 60_000.0 }

pub fn meters_a_second_squared(acceleration: Int, rpm: Int) -> F64 {
  F64(acceleration * rpm * rpm) / 3600.0 / 1e6
}

pub fn newtons(force: Int) -> F64 { F64(force) / 1e6 }

expect millimeters(1312.5) == 1.3125
expect millimeters_a_second(160_000, 300) == 800.0
expect meters_a_second_squared(1_280_000, 375) == 50.0
