import ./model { labels_of }
import ./network { Weather }
import ./node { Config }

const config = Config { members: 3, segment_size: 8, batch_size: 16, cleans_itself: true }

test "a run meets each kind of fault, and the nodes keep their logs small by themselves" {
  var cluster = Cluster(config, Weather { loss_percent: 5, repeat_percent: 5 }, 1)
  tally = run(edit cluster, Workload { edits: 6000, sentences: 5, faults: 9 }, 1)
  expect tally is Tally { outages: 3, interruptions: 3, isolations: 3, .. }
  expect tally.reads_served > 4000 and tally.reads_refused > 0

  expect cluster.settle()
  expected = labels_of(cluster.history.entries)
  expect cluster.history.entries.size > 5000
  expect cluster.nodes.all(node => node.read_all() == expected and node.log.entry_count() < 200)
}

test "a run may have no edits, no faults, or more faults than edits" {
  var cluster = Cluster(Config { ..config, members: each(1, 2, 3) }, Weather {}, 1)
  _ = run(edit cluster, Workload { edits: each(0, 1, 50), faults: each(0, 1, 99) }, 1)
  expect cluster.settle()
  cluster.check_labels()
}
