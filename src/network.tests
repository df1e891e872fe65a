// Sends messages that are numbered by their terms, and lists them as they arrive.
fn arrivals(weather: Weather) -> List<Int> {
  var network = Network(weather, random.new(1)), arrived = List<Int>()
  for term in 0..100 { network.send(Message { from: 1, to: 2, term, body: :vote }) }
  for _ in 0..max_repeat_delay_ticks { arrived.append(network.tick().map(message => message.term)) }
  arrived
}

test "a calm network delivers each message once, though not in order" {
  arrived = arrivals(Weather {})
  expect arrived.sorted() == List.filled_by(100, term => term) and not arrived.is_sorted()
}

expect arrivals(Weather { loss_percent: 100 }).is_empty()
expect arrivals(Weather { repeat_percent: 100 }).size == 200
