// Lays out a river at random. Not every layout makes a fair puzzle, so river.stet judges them.
import math { pi, tau }
import random { Rng }
import ./bank { Bank, knot_spacing }
import ./current { Current, Swirl }
import ./oval { Oval }
import ./point { Point }

pub const bridge_x = 340.0
pub const bridge_half_width = 26.0

const half_width = 410.0
const typical_speed = 34.0

// Features take turns between the two sides of the river, below the bridge.
const first_feature_x = 880.0
const feature_spacing = 310.0

// A `lee` is a boulder with a swirl behind it, and `twins` are two swirls that turn like gears.
pub type Feature = backwater | boulder | lee | swirl | twins

// `side` is -1 for the north, and 1 for the south.
data Site { feature: Feature, x: F64, side: F64 }

pub fn propose(edit rng: Rng, features: [Feature]) -> Current {
  claim if features.size <= 12 { result.length <= 4900.0 }

  sites = choose_sites(edit rng, features)
  length = first_feature_x + feature_spacing * F64(features.size) + 140.0
  var current = channel(edit rng, length, sites)
  var boulders = List<Oval>()
  for site in sites {
    spot = current.across(site.x, 0.5 + site.side * between(edit rng, 0.1, 0.22))
    match site.feature {
      :backwater => current.swirls.push(backwater_swirl(edit rng, current, site))
      :swirl => current.swirls.push(open_swirl(edit rng, spot, -site.side))
      :twins => current.swirls += twin_swirls(edit rng, spot)
      :boulder | :lee => {
        shape = boulder(edit rng, spot)
        if site.feature == :lee { current.swirls.push(lee_swirl(edit rng, shape, -site.side)) }
        boulders.push(shape)
      }
    }
  }

  piers = [0.33, 0.67].map(share => pier(current.across(bridge_x, share)))
  current.swirls.push(lee_swirl(edit rng, piers[rng.below(2)], either_sign(edit rng)))

  // Rocks go in last, since each takes its level from the water that's already there.
  for shape in piers { current.add_rock(shape, is_pier: true) }
  for shape in boulders { current.add_rock(shape) }
  current
}

fn choose_sites(edit rng: Rng, features: [Feature]) -> List<Site> {
  var sites = List<Site>()
  var side = either_sign(edit rng)
  for i, feature in rng.sample(features, features.size) {
    x = first_feature_x + feature_spacing * F64(i) + between(edit rng, -30.0, 30.0)
    sites.push(Site { feature, x, side })
    side = -side
  }

  sites
}

// Two banks that wander together, with a bay for each backwater.
fn channel(edit rng: Rng, length: F64, sites: [Site]) -> Current {
  phase = between(edit rng, 0.0, tau)
  var north = List<F64>(), south = List<F64>()
  for knot in 0..(length / knot_spacing).to_int_clamped(0, 1000) + 6 {
    x = F64(knot) * knot_spacing
    middle = 75.0 * (x / 380.0 + phase).sin()
    north.push(middle - half_width - bay_depth(sites, x, -1.0) + between(edit rng, -20.0, 20.0))
    south.push(middle + half_width + bay_depth(sites, x, 1.0) + between(edit rng, -20.0, 20.0))
  }

  Current {
    length,
    north: Bank { knots: north },
    south: Bank { knots: south },
    discharge: 2.0 * half_width * typical_speed,
  }
}

fn bay_depth(sites: [Site], x: F64, side: F64) -> F64 {
  bays = sites.filter(site => site.feature == :backwater and site.side == side)
  bays.sum(bay => 170.0 * max(1.0 - ((x - bay.x) / 280.0).powi(2), 0.0).powi(2))
}

fn pier(center: Point) -> Oval { Oval { center, along: 92.0, across: 32.0 } }

fn boulder(edit rng: Rng, center: Point) -> Oval {
  along = between(edit rng, 52.0, 68.0)
  across = along * between(edit rng, 0.68, 0.88)
  Oval { center, along, across, axis: Point.toward(between(edit rng, 0.0, pi)) }
}

fn backwater_swirl(edit rng: Rng, current: Current, site: Site) -> Swirl {
  center = current.across(site.x, 0.5 + site.side * 0.42)
  shape = Oval { center, along: between(edit rng, 240.0, 290.0), across: 230.0 }
  swirl_of(edit rng, shape, site.side * 0.8)
}

fn open_swirl(edit rng: Rng, center: Point, spin: F64) -> Swirl {
  along = between(edit rng, 190.0, 260.0)
  axis = Point.toward(between(edit rng, -0.9, 0.9))
  swirl_of(edit rng, Oval { center, along, across: between(edit rng, 150.0, 190.0), axis }, spin)
}

fn twin_swirls(edit rng: Rng, center: Point) -> List<Swirl> {
  apart = Point.toward(between(edit rng, -0.5, 0.5)).turned() * 70.0
  [1.0, -1.0].map(spin => {
    swirl_of(
      edit rng,
      Oval { center: center - apart * spin, along: 210.0, across: 190.0 },
      spin * 0.7,
    )
  })
}

fn lee_swirl(edit rng: Rng, rock: Oval, spin: F64) -> Swirl {
  center = rock.center + Point(rock.along * between(edit rng, 2.1, 2.9), -spin * 40.0)
  swirl_of(edit rng, Oval { center, along: 230.0, across: 150.0 }, spin)
}

// Makes the swirl strong enough to turn the river back on one side. A positive spin is clockwise.
fn swirl_of(edit rng: Rng, shape: Oval, spin: F64) -> Swirl {
  Swirl { shape, height: spin * shape.across * typical_speed * between(edit rng, 1.2, 1.5) }
}

pub fn between(edit rng: Rng, low: F64, high: F64) -> F64 { low + (high - low) * rng.float() }

fn either_sign(edit rng: Rng) -> F64 {
  if rng.chance(0.5) { 1.0 } else { -1.0 }
}
