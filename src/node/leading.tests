test "an edit is applied once a majority has it, and not before" {
  var group = Group()
  group.write(1, :set(a, "X"), [])
  expect group.labels() == ["-", "-", "-"]
  group.replicate(1, [2])
  expect group.labels() == ["X", "X", "-"]
  expect group.node(2).propose(:reset(1)) is none
}

test "an older term's entry isn't committed just because a majority has it" {
  var group = Group()
  group.write(1, :set(a, "X"), [])
  group.elect(1, [2])
  for _ in 0..2 { group.heartbeat(1, [2]) }
  expect group.node(2).log.last == 2 and group.node(1).log.applied == 1
}

test "a follower that refuses a stretch isn't counted as having any of it" {
  var group = Group()
  group.write(1, :set(a, "X"), [2])
  group.elect(2, [1])
  group.heartbeat(2, [3])
  expect group.node(2).role is :leader(followers)
    and followers[3] is Progress { sent_after: 1, matched: 0, .. }
}

test "while its replies get through, a follower is never sent an entry that it has" {
  var group = Group(), rng = random.new(each(0..100))
  for _ in 0..300 {
    id = rng.between(1, 3)
    other = rng.between(1, 3)
    match rng.below(10) {
      0 => group.elect(id, [other])
      1..=4 => _ = group.node(id).propose(:reset(1))
      else => {
        group.node(id).send_soon()
        appends = group.node(id).replicate()
        message = appends.first_where(sent => sent.to == other) else continue
        :append(Append { stretch, .. }) = message.body else panic("replicate sends appends")
        is_news = group.node(other).log.term_at(stretch.after.number + 1) != stretch.term
        reply = group.node(other).receive(message) else continue
        expect is_news
        _ = group.node(id).receive(reply)
      }
    }
  }
}

// Has a leader take an edit in each tick, and returns how many entries it sends in all.
fn Group.count_sent(edit self, id: Int, reached: [Int], ticks: Int) -> Int {
  var count = 0
  for _ in 0..ticks {
    expect @node(id).propose(:reset(1)) is not none
    messages = @node(id).tick()
    for message in messages {
      if message.body is :append(append) { count += append.stretch.entries.size }
    }

    @exchange(messages, reached)
  }

  count
}

test "a follower that's away isn't sent all that it has missed in every tick" {
  var group = Group(batch_size: 10_000)
  expect group.count_sent(1, [2], ticks: 1000) < 10_000
}

test "a leader sends a few entries for each edit, whoever is away and whatever the batch size" {
  var group = Group(batch_size: each(4, 16, 100, Int.max_value()))
  leader = each(1, 2)
  if leader == 2 { group.elect(2, [1, 3]) }  // No follower has answered this one's stretches yet.
  var reached = List<Int>()
  for id in [1, 2, 3].filter(other => other != leader) {
    if each(true, false) { reached.push(id) }
  }

  ticks = each(1000, 3000)
  expect group.count_sent(leader, reached, ticks) < 10 * ticks

  // Those that return catch up, though the edits keep coming.
  expect group.count_sent(leader, [1, 2, 3], ticks) < 10 * ticks
  expect group.nodes.all(node => node.log.last == group.node(leader).log.last)
}

// Changes of members

test "a retirement needs a majority of those who stay, and frees deletions only once it has one" {
  var group = Group()
  group.write(1, :delete(a), [2])
  group.change_members(1, :retire(3), [])
  group.clean(1)
  expect group.numbers(1) == [2, 3]

  group.replicate(1, [2])
  group.clean(1)
  expect group.numbers(1) == [3]
}

test "a retiring member counts toward the entries before its retirement, and no others" {
  var group = Group()
  group.write(1, :set(a, "X"), [])
  group.change_members(1, :retire(each(1, 3)), [3])
  expect group.node(3).log.last == 3 and group.node(1).log.applied == 2
}

test "a lost retirement is forgotten, and frees no deletions" {
  var group = Group()
  group.change_members(1, :retire(3), [])
  if each(true, false) { group.node(1).restart() }
  expect group.node(1).voters.list() == [1, 2]

  group.elect(2, [3])
  group.write(2, :delete(a), [1])
  group.elect(1, [2])
  group.replicate(1, [2])
  group.clean(1)
  expect group.node(1).voters.list() == [1, 2, 3] and group.numbers(1) == [3]
}

test "a leader takes one change at a time, and writes none before it has committed an entry" {
  var group = Group()
  group.elect(2, [3])
  group.change_members(2, :retire(1), [])
  expect group.node(2).log.last == 2 and not group.node(2).propose_member_change(:retire(3))

  group.replicate(2, [3])
  expect group.node(2).propose(:reset(1))?.number == 4 and group.node(2).voters.changed_at == 3
  expect not group.node(2).propose_member_change(:retire(3))
}

test "a new leader sends nothing to a node that an earlier one may have retired" {
  var group = Group()
  group.change_members(1, :retire(3), [])
  group.heartbeat(1, [2])
  group.elect(2, [1])
  expect group.node(2).members.has(3) and group.node(2).replicate().map(sent => sent.to) == [1]
}
