// A network that loses, repeats, delays and reorders what it carries, the same way for each seed.
import random { Rng }
import ./fleet { Hour }

pub type Percent = Int where 0 <= it <= 100
pub type Hours = Int where 1 <= it <= 1_000_000

// A message that isn't late arrives in the hour that it was sent.
pub data Conditions { lost: Percent, repeated: Percent, late: Percent, max_delay: Hours }

pub data Traffic { sent: Int = 0, lost: Int = 0, repeated: Int = 0, late: Int = 0 }

pub type Network<T> {
  conditions: Conditions,
  rng: Rng,
  now: Hour,
  due: List<T>,
  delayed: Map<Hour, List<T>>,
  pub readonly traffic: Traffic,
}

pub fn Network.new<T>(conditions: Conditions, take rng: Rng) -> Network<T> {
  Network { conditions, rng, now: 0, due: [], delayed: Map(), traffic: Traffic {} }
}

pub fn Network.send<T: Copy>(edit self, take message: T) {
  @traffic.sent += 1
  if @happens(@conditions.lost) {
    @traffic.lost += 1
    return
  }

  if @happens(@conditions.repeated) {
    @traffic.repeated += 1
    @carry(copy message)
  }

  @carry(message)
}

fn Network.carry(edit self, take message: T) {
  if not @happens(@conditions.late) { return @due.push(message) }

  @traffic.late += 1
  arrival = @now + @rng.between(1, @conditions.max_delay)
  @delayed.get_or_insert(arrival, []).push(message)
}

fn Network.happens(edit self, chance: Percent) -> Bool { @rng.below(100) < chance }

// Any one of the messages that have arrived.
pub fn Network.receive(edit self) -> T? {
  if @due.is_empty() { return none }
  @due.swap_remove(@rng.below(@due.size))
}

pub fn Network.next_hour(edit self) {
  @now += 1
  if @delayed.swap_remove(@now) is some(arrivals) { @due.append(arrivals) }
}
