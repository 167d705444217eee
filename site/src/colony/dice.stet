// Random numbers in the world's own units. The same seed always gives the same world.
import math { tau }
import random
import shading { Vec2, direction, mix }

pub type Dice { rng: random.Rng }

pub fn Dice.new(seed: Int) -> Dice { Dice { rng: random.new(seed) } }

pub fn Dice.between(edit self, low: F32, high: F32) -> F32 { mix(low, high, F32(@rng.float())) }

pub fn Dice.chance(edit self, odds: F64) -> Bool { @rng.chance(odds) }

pub fn Dice.heading(edit self) -> Vec2 { direction(@between(0, tau)) }
