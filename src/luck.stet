// What differs from one outing to the next. Each draw is a hash of the trial's key and of what it's
// for, with no generator's state. So an outing is the same in any lane, on any core, and alone.
import ./hike { longest_usual_seconds }

// The most by which each of these stretches or shrinks a walking time.
const conditions_spread: F32 = 0.15
const form_spread: F32 = 0.15
const leg_spread: F32 = 0.10

// A walker is held up, as by a blister, once in 20 hours on average, for up to 15 minutes.
const seconds_between_holdups: F32 = 20.0 * 3600.0
const longest_holdup: F32 = 15.0 * 60.0

// MurmurHash3's finalizer, which needs only 32-bit vector instructions.
inline fn mix(value: u32) -> u32 { fold(scramble(fold(value))) }

// `fold(a ^ b)` is `fold(a) ^ fold(b)`, so each side can be folded ahead of time.
pub inline fn fold(value: u32) -> u32 { value ^ (value >> 16) }

inline fn scramble(value: u32) -> u32 {
  once = value *% 0x85eb_ca6b
  (once ^ (once >> 13)) *% 0xc2b2_ae35
}

// No two trials of a seed have the same key.
pub inline fn trial_key(seed: u32, trial: u32) -> u32 { mix(mix(trial) +% mix(~seed)) }

inline fn salt(stage: Int, walker: Size) -> u32 { mix(mix(u32.wrap(stage)) +% u32.wrap(walker)) }

inline fn draw(key: u32, stage: Int, walker: Size) -> u32 { mix(key ^ salt(stage, walker)) }

// Adds the two low bytes like a pair of dice, so that factors near 1 are the likeliest.
inline fn factor(bits: u32, spread: F32) -> F32 {
  claim if 0.0 <= spread <= 0.2 { 0.79 <= result <= 1.21 }

  roll = i32(bits & 0xff) + i32((bits >> 8) & 0xff) - 255
  1.0 + F32(roll) * (spread / 255.0)
}

// The day's weather and ground, which the whole group shares.
pub inline fn conditions(key: u32) -> F32 { factor(draw(key, -2, 0), conditions_spread) }

// How one walker feels all day.
pub inline fn form(key: u32, walker: Size) -> F32 { factor(draw(key, -1, walker), form_spread) }

// How one leg goes for one walker.
pub inline fn on_leg(key: u32, leg: Size, walker: Size) -> F32 {
  factor(draw(key, leg, walker), leg_spread)
}

// The seconds that a walker loses on a leg, which is usually none. It uses the half of the draw
// that `on_leg` leaves. A roll under `chance` is a holdup, and the further under, the longer.
pub inline fn holdup(key: u32, leg: Size, walker: Size, usual_seconds: F32) -> F32 {
  chance = usual_seconds / seconds_between_holdups
  roll = F32(i32(draw(key, leg, walker) >> 16)) / 65_536.0
  if roll >= chance { return 0.0 }

  // This overflows only on a leg so short that the roll has to be 0.
  seconds_per_chance = longest_holdup / chance
  if seconds_per_chance.is_finite() { (chance - roll) * seconds_per_chance } else { longest_holdup }
}

// The part of `on_leg` and `holdup` that's the same in every outing. Those two are the definitions,
// and the lanes use this to get the same numbers in fewer steps.
pub data Odds { folded_salt: u32, chance: F32, seconds_per_chance: F32 }

// The longest holdup is `chance * seconds_per_chance`. This allows it a second for rounding.
pub fn Odds.keeps_holdups_short(self) -> Bool {
  0.0 <= @chance <= 10_000.0
    and 0.0 <= @seconds_per_chance <= F32.max_value()
    and @chance * @seconds_per_chance <= longest_holdup + 1.0
}

pub fn Odds.new(leg: Size, walker: Size, usual_seconds: F32) -> Odds {
  claim if 0.0 <= usual_seconds <= longest_usual_seconds { result.keeps_holdups_short() }

  chance = usual_seconds / seconds_between_holdups
  folded_salt = fold(salt(leg, walker))
  if chance == 0.0 {
    return Odds { folded_salt, chance: 0.0, seconds_per_chance: 0.0 }
  }

  seconds_per_chance = longest_holdup / chance
  if seconds_per_chance.is_finite() { return Odds { folded_salt, chance, seconds_per_chance } }

  // These give the longest holdup on a roll of 0, and none on any other.
  Odds { folded_salt, chance: 1.0 / 65_536.0, seconds_per_chance: longest_holdup * 65_536.0 }
}

pub data Luck { factor: F32, holdup: F32 }

pub inline fn Odds.draw(self, folded_key: u32) -> Luck {
  claim 0.89 <= result.factor <= 1.11
  claim if @keeps_holdups_short() { 0.0 <= result.holdup <= longest_holdup + 2.0 }

  bits = scramble(folded_key ^ @folded_salt)

  // Setting the high bits subtracts 256, so this is one less than `factor`'s roll. Each mul_add
  // rounds once, just where the definition does.
  dice = fold(bits)
  prove -256 <= (i32(dice >> 8) | -256) <= -1 by bits
  roll = F32(i32(dice & 0xff) + (i32(dice >> 8) | -256))
  seconds = F32(i32(bits >> 16)).mul_add(-1.0 / 65_536.0, @chance) * @seconds_per_chance
  Luck {
    factor: 1.0 + roll.mul_add(leg_spread / 255.0, leg_spread / 255.0),
    holdup: if seconds > 0.0 { seconds } else { 0.0 },
  }
}
