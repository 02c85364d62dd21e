// One night's coins, and the walk that follows from them.

// Dawn comes after this many steps.
pub const dawn = 100

// Steps count from 1.
pub type Step = Int where 1 <= it <= dawn

// How many steps have been taken. At 0 the uncles are still at the door.
pub type Time = Int where 0 <= it <= dawn

pub table Uncle | label: Str {
  ivo           | "Ivo"
  otto          | "Otto"
}

pub fn Uncle.other(self) -> Uncle {
  if self == :ivo { :otto } else { :ivo }
}

// Each metal moves an uncle along one axis.
pub type Metal = copper | silver | gold

pub type Face = heads | tails

pub fn Face.other(self) -> Face {
  if self == :heads { :tails } else { :heads }
}

// In each age an uncle tosses one more coin for every step.
pub type Age = lane | streets | stars

pub table has_metal(age: Age, metal: Metal) -> Bool {
  _                  | :copper => true
  :streets or :stars | :silver => true
  :stars             | :gold   => true
  _                  | _       => false
}

pub fn Age.metals(self) -> List<Metal> { Metal.all.filter(metal => has_metal(self, metal)) }

// Names one toss of a night.
pub data Coin { step: Step, uncle: Uncle, metal: Metal }

pub const coin_count = dawn * 6

fn Coin.index(self) -> Int { (@step - 1) * 6 + Int(@uncle) * 3 + Int(@metal) }

pub fn all_coins() -> List<Coin> {
  claim result.size == coin_count and result.all_distinct(coin => coin)
  claim every coin: Coin { result.has(coin) }

  coins = List.filled_by(coin_count, index => Coin {
    step: index / 6 + 1,
    uncle: Uncle.all[index % 6 / 3],
    metal: Metal.all[index % 3],
  })

  prove every coin: Coin { coins[coin.index()] == coin }
  coins
}

// Where an uncle is: his heads less his tails, for each metal.
pub data Place { copper: Int = 0, silver: Int = 0, gold: Int = 0 }

// How many coins would have to land the other way for two uncles to be in the same place.
fn coins_apart(a: Place, b: Place) -> Int {
  ((a.copper - b.copper).abs() + (a.silver - b.silver).abs() + (a.gold - b.gold).abs()) / 2
}

// Every night has room for all three metals. Those that its age doesn't use move nobody.
pub data Night { age: Age, faces: List<Face> } where faces.size == coin_count

pub fn Night.face(self, coin: Coin) -> Face { @faces[coin.index()] }

pub fn Night.stride(self, coin: Coin) -> Int {
  if not has_metal(@age, coin.metal) { 0 } else if @face(coin) == :heads { 1 } else { -1 }
}

// How far one metal has carried an uncle. The claims about walks all rest on this definition.
pub spec fn drift(night: Night, uncle: Uncle, metal: Metal, time: Time) -> Int {
  claim -time <= result <= time
  claim if has_metal(night.age, metal) { (result + time) % 2 == 0 } else { result == 0 }

  if time == 0 { return 0 }
  drift(night, uncle, metal, time - 1) + night.stride(Coin { step: time, uncle, metal })
}

pub spec fn are_together(night: Night, time: Time) -> Bool {
  drift(night, :ivo, :copper, time) == drift(night, :otto, :copper, time)
    and drift(night, :ivo, :silver, time) == drift(night, :otto, :silver, time)
    and drift(night, :ivo, :gold, time) == drift(night, :otto, :gold, time)
}

// How many goodnights have been said by this time.
pub spec fn times_met(night: Night, time: Time) -> Int {
  claim result >= 0
  claim (result == 0) == every step in 1..=time { not are_together(night, step) }

  if time == 0 { return 0 }
  times_met(night, time - 1) + Int(are_together(night, time))
}

// How many paces Ivo is ahead of Otto along one axis. They always move together, so it's even.
pub spec fn lead(night: Night, metal: Metal, time: Time) -> Int {
  claim result % 2 == 0

  drift(night, :ivo, metal, time) - drift(night, :otto, metal, time)
}

// fewest_coins.stet proves that this is the fewest coins that would bring the uncles together.
pub spec fn distance(night: Night, time: Time) -> Int {
  (
    lead(night, :copper, time).abs() + lead(night, :silver, time).abs()
      + lead(night, :gold, time).abs()
  ) / 2
}

spec fn is_at(night: Night, uncle: Uncle, time: Time, place: Place) -> Bool {
  place.copper == drift(night, uncle, :copper, time)
    and place.silver == drift(night, uncle, :silver, time)
    and place.gold == drift(night, uncle, :gold, time)
}

// An uncle's place at each time, from the door to dawn.
pub fn Night.path(self, uncle: Uncle) -> List<Place> {
  claim result.size == dawn + 1
  claim every time in 0..=dawn { is_at(self, uncle, time, result[time]) }

  var path: List<Place> = [Place {}]
  for step in 1..=dawn {
    last = path[step - 1]
    path.push(Place {
      copper: last.copper + @stride(Coin { step, uncle, metal: :copper }),
      silver: last.silver + @stride(Coin { step, uncle, metal: :silver }),
      gold: last.gold + @stride(Coin { step, uncle, metal: :gold }),
    })
  }

  path
}

// The steps at which the uncles meet. The goodnight at the door isn't one of them.
pub fn Night.goodnights(self) -> List<Step> {
  claim every step in 1..=dawn { result.has(step) == are_together(self, step) }
  claim result.is_empty() or are_together(self, result[0])
  claim every i in 1..result.size { result[i - 1] < result[i] }
  claim every time in 0..=dawn { result.count(met => met <= time) == times_met(self, time) }
  claim result.size == times_met(self, dawn)

  (ivo, otto) = (@path(:ivo), @path(:otto))
  var steps = List<Step>()
  for step in 1..=dawn {
    invariant every met in steps { met < step and are_together(self, met) }
    invariant every time in 0..=dawn {
      steps.count(met => met <= time) == times_met(self, min(time, step - 1))
    }

    if ivo[step] == otto[step] { steps.push(step) }
  }

  steps
}

// How many coins apart the uncles are at each time, from the door to dawn.
pub fn Night.distances(self) -> List<Int> {
  claim never panics
  claim result.size == dawn + 1
  claim every time in 0..=dawn { result[time] == distance(self, time) }
  claim every time in 0..=dawn { (result[time] == 0) == are_together(self, time) }

  (ivo, otto) = (@path(:ivo), @path(:otto))
  List.filled_by(dawn + 1, time => coins_apart(ivo[time], otto[time]))
}

pub data Approach { step: Step, coins_apart: Int }

// The nearest that the uncles come from a step on. If they're that near twice, it's the first time.
pub fn Night.closest_from(self, first: Step) -> Approach {
  claim result.step >= first and result.coins_apart == distance(self, result.step)
  claim every step in first..=dawn { result.coins_apart <= distance(self, step) }
  claim every step in first..result.step { result.coins_apart < distance(self, step) }

  distances = @distances()
  var closest = first
  for step in first..=dawn {
    if distances[step] < distances[closest] { closest = step }
  }

  Approach { step: closest, coins_apart: distances[closest] }
}

pub fn Night.turned(self, coin: Coin) -> Night {
  claim never panics
  claim result.age == @age
  claim result.face(coin) != @face(coin)
  claim every other: Coin { other == coin or result.face(other) == @face(other) }

  var faces = @faces
  faces[coin.index()] = @face(coin).other()
  Night { age: @age, faces }
}

// Turning a coin can't disturb the past, the other uncle or another axis. From that step on, it
// moves its owner two paces back the way that it had sent him.
pub proof fn turning_shifts(night: Night, coin: Coin, time: Time) {
  claim every uncle: Uncle {
    every metal: Metal {
      is_moved = uncle == coin.uncle and metal == coin.metal and time >= coin.step
      shift = if is_moved { -2 * night.stride(coin) } else { 0 }
      drift(night.turned(coin), uncle, metal, time) == drift(night, uncle, metal, time) + shift
    }
  }

  if time > 0 { turning_shifts(night, coin, time - 1) }
}
