// A simulated network that delays, loses, repeats and reorders messages, as a seed decides.
import random
import ./layout { Tick }
import ./messages { Chunk, Orders, Report }
import ./placement { NodeId, Positive }

pub type Percent = Int where 0 <= it <= 100

pub data Conditions {
  min_delay: Positive = 1,
  max_delay: Positive = 2,
  loss_percent: Percent = 0,
  duplicate_percent: Percent = 0,
} where min_delay <= max_delay, "min_delay is above max_delay"

// A report goes to the coordinator, a request to its transfer's source and a reply to its target.
pub type Message = report(Report) | orders(to: NodeId, Orders) | request(Chunk) | reply(Chunk)

pub data InFlight { due: Tick, serial: Size, message: Message }

fn arrives_before(a: InFlight, b: InFlight) -> Bool { (a.due, a.serial) < (b.due, b.serial) }

pub type Network {
  conditions: Conditions,
  rng: random.Rng,
  pub readonly in_flight: Heap<InFlight>,
  launched: Size = 0,
}

pub spec fn Network.carries(self, message: Message) -> Bool {
  any sent in @in_flight.items() { identical(sent.message, message) }
}

pub fn Network.new(conditions: Conditions, seed: Int) -> Network {
  Network { conditions, rng: random.new(seed), in_flight: Heap<InFlight>() }
}

pub fn Network.send(edit self, now: Tick, take message: Message) {
  // The network never alters a message or makes one up.
  claim every sent in @in_flight.items() {
    identical(sent.message, old message) or (old self).carries(sent.message)
  }

  if @rng.below(100) < @conditions.loss_percent { return }
  if @rng.below(100) < @conditions.duplicate_percent { @launch(now, message) }
  @launch(now, message)
}

fn Network.launch(edit self, now: Tick, take message: Message) {
  delay = @rng.between(@conditions.min_delay, @conditions.max_delay)
  due = now.checked_add(delay) else return  // It would arrive after the last tick of any run.
  @launched += 1
  @in_flight.push(InFlight { due, serial: @launched, message }, arrives_before)
}

// Returns the next message that has arrived by now.
pub fn Network.receive(edit self, now: Tick) -> Message? {
  claim if result is some(message) { (old self).carries(message) }
  claim every sent in @in_flight.items() { (old self).carries(sent.message) }

  if (try @in_flight.peek()).due > now { return none }
  arrived = try @in_flight.pop(arrives_before)
  take arrived.message
}
