test "a node that lacks a committed entry can't be elected" {
  var group = Group()
  group.write(1, :set(a, "X"), [2])
  group.elect(3, [1, 2])
  expect not group.node(3).is_leader()
}

test "a candidate whose requests were lost asks again in the same term" {
  var group = Group()
  group.elect(2, [])
  for _ in 0..heartbeat_ticks {
    requests = group.node(2).tick()
    group.exchange(requests, [3])
  }

  expect group.node(2).is_leader() and group.node(2).terms.current == 2
}

test "a restart forgets neither a vote nor a label" {
  var group = Group()
  group.write(1, :set(a, "X"), [2, 3])
  group.elect(2, [1])
  group.node(1).restart()
  group.elect(3, [1])
  expect group.node(2).is_leader() and not group.node(3).is_leader()
  expect group.labels() == ["X", "X", "X"]
}

test "a candidate doesn't vote for a rival, and gives up once it hears from the winner" {
  var group = Group()
  group.elect(2, [])
  requests = group.node(3).stand_for_election()
  group.exchange(requests, [2])
  expect not group.node(3).is_leader()

  group.exchange(requests, [1])
  group.heartbeat(3, [2])
  expect group.node(3).is_leader() and group.node(2).role == :follower
}

test "a vote or an acceptance from an earlier term doesn't count" {
  var group = Group()
  group.elect(1, [])
  group.exchange([Message { from: 2, to: 1, term: 1, body: :vote }], [1])
  expect not group.node(1).is_leader()

  group.elect(1, [2])
  group.exchange([Message { from: 2, to: 1, term: 1, body: :accepted(2, 1) }], [1])
  expect group.node(1).log.last == 2 and group.node(1).log.applied == 1
}

// Around changes of members

test "a retired leader steps down, and never stands again" {
  var group = Group()
  group.change_members(1, :retire(1), [2, 3])
  if each(true, false) { group.node(1).restart() }
  for _ in 0..200 { expect group.node(1).tick().is_empty() }
  expect not group.node(1).is_leader()
}

test "a retiring node can be elected, but not with its own vote" {
  var group = Group()
  group.change_members(1, :retire(1), [])
  group.node(1).restart()
  for _ in 0..100 { _ = group.node(1).tick() }
  expect group.node(1).role is :polling(_)

  for id in [2, 3] { group.node(id).lose_leader() }
  group.elect(1, [2])
  expect group.node(2).terms.current == group.node(1).terms.current
    and not group.node(1).is_leader()
  group.elect(1, [2, 3])
  expect group.node(1).is_leader()
}

test "a node only follows an earlier term's leader if no later candidate could have won" {
  var group = Group()
  group.change_members(1, :retire(3), [2])
  var lagging = copy Group().node(2)

  // A retired node that has its own retirement could still be elected.
  (from, is_retiring) = each((3, false), (3, true), (1, false))
  lagging.lose_leader()
  request: Body = :ask_for_vote(Request {
    last: Position { number: 2, term: 1 },
    is_retiring,
    retired: Frozen.of(Set()),
  })

  expect lagging.receive(Message { from, to: 2, term: 9, body: request })?.body == :vote
  if each(true, false) { lagging.restart() }

  group.node(1).send_soon()
  reply = lagging.receive(group.node(1).replicate()[0])
  expect (reply is not none) == (from == 3 and not is_retiring)
  expect lagging.terms.current == 9 and lagging.terms.voted_for == from
}

test "a node that has stood for election never goes back to an earlier term's leader" {
  var group = Group()
  group.change_members(1, :retire(3), [2])
  group.elect(2, [])
  if each(true, false) { group.node(2).restart() }
  group.write(1, :set(a, "X"), [2])
  expect group.node(2).log.last == 2
}
