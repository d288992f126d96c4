// Each farm's cart goes down to market and back. The time alone says where it is.
import shading { Vec2, modulo }
import ./sheet { Road }

const pegs_per_second = 3.2

// A cart rests at each end for as long as it takes to drive this many pegs.
const rest = 8

pub data Cart { at: Vec2, facing: Vec2, is_loaded: Bool }

// This is none while the cart is resting, in a tunnel, or going round a spiral.
pub fn cart_on(road: Road, time: F32) -> Cart? {
  if time <= road.opens() { return none }

  length = road.journey.length
  driven = modulo((time - road.opens()) * pegs_per_second, (length + rest) * 2)
  is_loaded = driven < length + rest
  from_town = if is_loaded { length - driven } else { driven - length - rest }
  segment = try road.journey.segment_at(from_town)
  if from_town > length or segment.kind is :tunnel | :spiral { return none }
  Cart {
    at: segment.to,
    facing: if is_loaded { -segment.direction() } else { segment.direction() },
    is_loaded,
  }
}
