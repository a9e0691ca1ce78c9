// What one sweep of a fan does to the air.
import ./vector { Vector }
import ./wind { Wind }

pub const sweep_ticks = 360

// How hard a cook fans, as a percentage.
pub const least_power = 20
pub type Power = Int where least_power <= it <= 100

// `angle` is in radians, clockwise from east.
pub data Sweep { angle: F64, power: Power, has_pepper: Bool = false }

// In cells per tick. Aroma can't drift faster than 1.
const top_speed = 0.75
const fan_radius = 3.5

// The fan moves only the air over the pot and just ahead of it. The fluid does the rest.
pub fn Sweep.blow(self, edit wind: Wind, pot: Vector) {
  direction = Vector.at_angle(@angle)
  velocity = direction * (top_speed * F64(@power) / 100.0)
  wind.push(pot, fan_radius, velocity)
  wind.push(pot + direction * fan_radius, fan_radius, velocity)
}

// About how many cells the aroma would travel in one turn, through an empty market.
pub fn reach(power: Int) -> F64 { base_reach + reach_per_power * F64(power) }

pub fn power_to_reach(distance: F64) -> Power {
  ((distance - base_reach) / reach_per_power).round().to_int_clamped(least_power, 100)
}

const base_reach = 9.0
const reach_per_power = 0.47
