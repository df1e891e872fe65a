import ./model { word }
import ./network { Weather }
import ./node { Config }

test "the summary has each node's space and labels, and a log is shown by segment" {
  var cluster = Cluster(Config { founders: 3, segment_size: 2, batch_size: 2 }, Weather {}, 1)
  _ = cluster.submit(:set(word(1, 1), "X"))
  expect cluster.settle()
  cluster.set_presence(3, :offline)
  changes: List<Change> = [:delete(word(1, 1)), :set(word(2, 10), "B"), :set(word(2, 9), "A")]
  for change in changes { _ = cluster.submit(change) }
  expect cluster.settle()
  cluster.clean(1)

  expect summary(cluster) == """
    The full log would have 5 entries, 136 bytes.
    node  state     applied  entries  deletions  bytes  saved
    1     leader          5        3          1     93     43  (31%)
    2     follower        5        5          1    136      0  (0%)
    3     offline         2        2          0     43      0  (0%)
    Node 3 holds back 1 deletion.
    Labels of nodes 1, 2 as of entry 5:
      sentence 2: 9=A 10=B
    Labels of node 3 as of entry 2:
      sentence 1: 1=X

    """
  expect segments(cluster.node(1)) == """
    node 1 has applied 5 of 5
      3-4: 3 delete 1 1 | 4 set 2 10 B
      5-6: 5 set 2 9 A

    """
}
