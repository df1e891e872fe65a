import ./model { labels_of }
import ./network { Weather }
import ./node { Config }

const config = Config { founders: 3, segment_size: 8, batch_size: 16, cleans_itself: true }

test "a run meets each kind of fault, and the nodes keep their logs small by themselves" {
  var cluster = Cluster(config, Weather { loss_percent: 5, repeat_percent: 5 }, 1)
  tally = run(edit cluster, Workload { edits: 6000, sentences: 5, faults: 9 }, 1)
  expect tally is Tally { outages: 3, interruptions: 3, isolations: 3, .. }
  expect tally.reads_served > 4000 and tally.reads_refused > 0

  expect cluster.settle()
  expected = labels_of(cluster.history.entries)
  expect cluster.history.entries.size > 5000
  expect cluster.nodes.all(node => node.read_all() == expected and node.log.entry_count() < 200)
}

test "once the edits stop, nodes that clean by themselves leave nothing for another pass" {
  seed = each(0..100)
  var rng = random.new(seed)
  drawn = Config {
    ..config,
    founders: rng.between(1, 3),
    segment_size: rng.between(1, 8),
    sparse_percent: rng.between(0, 100),
  }

  var cluster = Cluster(drawn, Weather {}, seed)
  _ = run(edit cluster, Workload { edits: rng.below(300), faults: rng.below(4) }, seed)
  expect cluster.settle()
  cluster.wait(2000)
  for id in 1..=drawn.founders {
    left = cluster.node(id).log.entry_count()
    cluster.clean(id)
    expect cluster.node(id).log.entry_count() == left
  }
}

test "every third round takes a follower offline, and there's a round for each fault that fits" {
  workload = Workload { edits: each(0..25), faults: each(0..25) }
  var cluster = Cluster(config, Weather {}, 1)
  expect run(edit cluster, workload, 1).outages == min(workload.edits, workload.faults).ceil_div(3)
}

test "a node is away for the first half of its round" {
  var cluster = Cluster(config, Weather {}, 1)
  expect cluster.settle()
  var driver = Driver { workload: Workload { edits: 12, faults: 3 }, rng: random.new(1) }
  var away_at = List<Int>()
  for now in 0..12 {
    driver.schedule_faults(edit cluster, now)
    if [1, 2, 3].any(id => cluster.presence(id) != :online) { away_at.push(now) }
  }

  expect away_at == [0, 1, 8, 9]
}

test "a run may have no edits, no faults, or more faults than edits" {
  var cluster = Cluster(Config { ..config, founders: each(1, 2, 3) }, Weather {}, 1)
  _ = run(edit cluster, Workload { edits: each(0, 1, 50), faults: each(0, 1, 99) }, 1)
  expect cluster.settle()
  cluster.check_labels()
}

test "an interruption is counted exactly when a node that's cleaning is restarted" {
  var cluster = Cluster(Config { ..config, founders: 1 }, Weather {}, 1)
  expect cluster.settle()
  var driver = Driver { workload: Workload {}, rng: random.new(each(0..10)), to_interrupt: 1 }
  for _ in 0..100 { driver.try_interrupting(edit cluster) }
  expect driver.tally.interruptions == 0 and cluster.node(1).is_leader()

  while not cluster.node(1).is_cleaning() {
    _ = cluster.offer(:reset(1))
    cluster.tick()
  }

  for _ in 0..100 {
    driver.try_interrupting(edit cluster)
    is_untouched = driver.tally.interruptions == 0
    expect cluster.node(1).is_cleaning() == is_untouched
    expect cluster.node(1).is_leader() == is_untouched
  }

  expect driver.tally.interruptions == 1 and driver.to_interrupt is none
}

test "an outage or an isolation is counted exactly when a node is taken away" {
  var cluster = Cluster(Config { ..config, founders: 2 }, Weather {}, 1)
  var driver = Driver { workload: Workload {}, rng: random.new(each(0..10)) }
  driver.begin_fault(edit cluster, :leader_isolated)  // There's no leader yet.
  expect driver.tally == Tally {} and cluster.settle()

  driver.begin_fault(edit cluster, :follower_offline)
  expect cluster.presence(1) == :online and cluster.presence(2) == :offline
  expect driver.tally == Tally { outages: 1 }

  driver.begin_fault(edit cluster, :leader_isolated)
  expect cluster.presence(1) == :isolated and driver.tally == Tally { outages: 1, isolations: 1 }
}

test "replacements fall due evenly, and at most one in a tick" {
  workload = Workload { edits: each(0..25), replacements: each(0..30) }
  due = List.filled_by(workload.edits, now => now).filter(now => workload.is_replacement_due(now))
  expect due.size == min(workload.edits, workload.replacements)
  for at in 1..due.size {
    expect due[at] - due[at - 1] - workload.edits / due.size is 0 | 1
  }
}

test "a replacement is skipped while another is under way, and the last one is finished" {
  var cluster = Cluster(Config { ..config, founders: each(1, 2, 3) }, Weather {}, 1)
  size = cluster.members().size
  _ = run(edit cluster, Workload { edits: 3, replacements: 3 }, each(0..10))
  expect cluster.history.member_changes.size == 2
  expect cluster.nodes.size == size + 1 and cluster.members().size == size
}

test "every read goes to a member" {
  var cluster = Cluster(config, Weather {}, 1)
  tally = run(edit cluster, Workload { edits: 2000, faults: 0, replacements: 5 }, 1)
  expect cluster.history.member_changes.size == 10
    and tally.reads_served + tally.reads_refused == 2000
}

test "a read of a newcomer that hasn't applied its join counts as refused" {
  var cluster = Cluster(config, Weather {}, 1)
  cluster.set_presence(cluster.add_node(), :isolated)
  expect cluster.submit(:join(4)) == :confirmed(2)
  var driver = Driver { workload: Workload {}, rng: random.new(1) }
  for _ in 0..1000 { driver.try_reading(cluster) }
  expect 200 < driver.tally.reads_refused < 300
}
