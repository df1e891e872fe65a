import ../model { word }

test "an edit that an isolated leader took is offered again to the next one, and committed once" {
  var cluster = new_cluster().settled()
  expect cluster.leader() == 1
  cluster.set_presence(1, :isolated)
  expect cluster.submit(:set(a, "X")) == :confirmed(3)
  cluster.set_presence(1, :online)
  expect cluster.settle()
  expect cluster.history.entries.count(entry => entry.change == :set(a, "X")) == 1
  expect cluster.read(1, a) == :served("X", 3)
}

test "nothing is confirmed without a majority" {
  var cluster = new_cluster().settled()
  for id in [2, 3] { cluster.set_presence(id, :offline) }
  expect cluster.submit(:reset(1)) == :undecided and not cluster.settle()
  cluster.set_presence(1, :offline)
  expect cluster.submit(:reset(1)) == :no_leader and cluster.read(1, a) is none
}

test "whoever has been away, settling leaves each online node with every committed entry" {
  var cluster = new_cluster().settled()
  for _ in 0..2 {
    for id in 1..=3 { cluster.set_presence(id, each(Presence.all)) }
    online = [1, 2, 3].filter(id => cluster.presence(id) == :online)
    if cluster.settle() {
      expect online.all(id => cluster.node(id).log.applied == cluster.history.entries.size)
    } else {
      expect online.size < 2
    }
  }
}

test "settling outlasts its patience while entries are still being copied" {
  var cluster = new_cluster(segment_size: 16, batch_size: 1).settled()
  cluster.set_presence(1, :isolated)
  for _ in 0..each(0, 700, 1500) { _ = cluster.offer(:reset(1)) }
  expect cluster.settle()

  // The second leader's entries replace the first one's. It restarts, so that it can't commit any
  // of them until it has copied them all.
  second = cluster.leader() else panic("a settled cluster has a leader")
  cluster.set_presence(if second == 2 { 3 } else { 2 }, :offline)
  for _ in 0..1000 { _ = cluster.offer(:reset(2)) }
  cluster.restart(second)
  cluster.set_presence(1, :online)
  expect cluster.settle()
  expect cluster.node(1).log.applied > 1000
}

fn with_long_log(founders: Int) -> Cluster {
  var cluster = new_cluster(founders, segment_size: 16, batch_size: 1).settled()
  for position in 0..1000 { _ = cluster.offer(:set(word(1, position), "X")) }
  expect cluster.settle()
  cluster
}

test "a change outlasts its patience while a newcomer is catching up" {
  var alone = with_long_log(1), pair = with_long_log(2)
  expect alone.submit(:join(2)) == :confirmed(1002)
  expect pair.submit(:join(3)) == :confirmed(1002) and pair.node(3).log.applied == 0
  expect pair.submit(:retire(2)) == :confirmed(1003)
}

test "settling, or a later change, waits for the newcomer of an undecided join" {
  var cluster = with_long_log(1)
  cluster.set_presence(cluster.add_node(), :offline)
  expect cluster.submit(:join(2)) == :undecided
  expect cluster.submit(:join(2)) == :earlier_change_undecided
  cluster.set_presence(2, :online)
  if each(true, false) { expect cluster.settle() }
  expect cluster.submit(:join(2)) == :refused(:already_member(2))
}

test "no wait ends while a newcomer is copying, however much it had to drop" {
  set_time_limit(120s)
  var cluster = with_long_log(3)
  for id in [2, 3] { cluster.set_presence(id, :offline) }

  // It copies none, some or all.
  cluster.try_member_change(:join(4), ticks: each(1, 1000, 3000, 5000))

  // Node 1 is lost with the join, and the next one needs node 4.
  cluster.set_presence(1, each(:isolated, :offline))
  for id in [2, 3] { cluster.set_presence(id, :online) }
  cluster.set_presence(4, :offline)
  cluster.wait(each(0, 200))
  cluster.set_presence(4, :online)
  if each(true, false) {
    expect cluster.submit(:join(4)) is :confirmed(_) | :refused(:already_member(4))
  } else {
    cluster.try_member_change(:join(4), ticks: 300)
    expect cluster.settle()
  }

  expect cluster.is_member(4)
}
