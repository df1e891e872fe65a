// A simulated network, which delays, reorders, loses and repeats messages.
import random
import ./messages { Message }
import ./ranges { Percent }

const max_delay_ticks = 3
const max_repeat_delay_ticks = 200  // Long enough for a repeat to outlast an election or a pass.

pub data Weather { loss_percent: Percent = 0, repeat_percent: Percent = 0 }

pub type Network {
  weather: Weather,
  rng: random.Rng,
  now: Int = 0,
  by_arrival: Map<Int, List<Message>> = Map(),
}

pub spec fn Network.carries(self, message: Message) -> Bool {
  any _, arriving in @by_arrival { arriving.has(message) }
}

pub fn Network.new(weather: Weather, rng: random.Rng) -> Network {
  claim every message: Message { not result.carries(message) }

  Network { weather, rng }
}

pub fn Network.send(edit self, take message: Message) {
  claim every other: Message {
    if @carries(other) { other == message or (old self).carries(other) }
  }

  if @rng.below(100) < @weather.loss_percent { return }
  if @rng.below(100) < @weather.repeat_percent { @schedule(message, max_repeat_delay_ticks) }
  @schedule(message, max_delay_ticks)
}

fn Network.schedule(edit self, take message: Message, max_delay: Int) {
  claim every other: Message {
    if @carries(other) { other == message or (old self).carries(other) }
  }

  arrival = @now + @rng.between(1, max_delay)
  @by_arrival.get_or_insert(arrival, []).push(message)
}

// Moves on by one tick, and returns the messages that arrive.
pub fn Network.tick(edit self) -> List<Message> {
  // The network makes up no messages.
  claim every message in result { (old self).carries(message) }
  claim every message: Message {
    if @carries(message) { (old self).carries(message) }
  }

  @now += 1
  @by_arrival.swap_remove(@now) else []
}
