// What chance has in store for each engine in a trial.
import random
import ./engine { Damage }
import ./timetable { Percent }
import ./units { Celsius }

const usual_pace = 10_000

// Each engine has its own generator, and draws from it only as it flies. So its nth flight brings
// the same damage under every policy.
pub type Luck { pace: Int, rng: random.Rng }

pub fn for_engine(seed: Int, trial: Int, engine: Int, spread: Percent) -> Luck {
  var trial_rng = random.stream(seed, trial)
  var rng = random.stream(trial_rng.next(), engine)
  reach = usual_pace * spread / 100
  pace = rng.between(usual_pace - reach, usual_pace + reach)
  Luck { pace, rng }
}

// What this engine loses on a flight that usually takes `usual`.
pub fn Luck.wear(self, usual: Celsius) -> Celsius {
  Celsius.units(usual.units * @pace / usual_pace)
}

// Ask once for each kind of damage on each flight.
pub fn Luck.brings(edit self, damage: Damage) -> Bool {
  @rng.float() * 1000.0 < damage.per_1000_flights
}
