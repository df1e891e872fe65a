// What README.md says of each command, checked over random scripts.
import random
import ./model { word }
import ./network { Weather }
import ./node { Config }

// In each round, any of the nodes may come or go. No two rounds submit the same edit.
fn random_script(edit rng: random.Rng, members: Int) -> List<Command> {
  var commands = List<Command>()
  for round in 0..20 {
    for id in 1..=members {
      match rng.below(8) {
        0 => commands.push(:offline(id))
        1 | 2 => commands.push(:isolate(id))
        3..=6 => commands.push(:online(id))
        else => {}
      }
    }

    id = rng.between(1, members)
    commands.push(match rng.below(10) {
      0 | 1 => :submit(:set(word(1, rng.between(1, 2)), "L{round}"))
      2 => :interrupt(id, rng.below(4))
      3 => :clean(none)
      4 => :wait(rng.below(100))
      5 => :read(id, word(1, 1), if round % 2 == 0 { none } else { round / 4 })
      else => :settle
    })
  }

  commands
}

// Calls `check` with each command, and the cluster before and after it.
fn follow_random_scripts(check: fn(Command, Cluster, Cluster)) {
  for seed in 0..300 {
    var rng = random.new(seed)
    config = Config { founders: rng.between(1, 5), segment_size: 2, batch_size: 2 }
    var cluster = Cluster(config, Weather {}, seed)
    for command in random_script(edit rng, config.founders) {
      before = cluster
      _ = perform(edit cluster, command)
      check(command, before, cluster)
    }
  }
}

test "no log holds an edit twice" {
  set_time_limit(120s)
  follow_random_scripts((_, _, cluster) => {
    for node in cluster.nodes {
      edits = node.log.entries(0, node.log.last).filter(entry => entry.change != :begin_term)
      expect Set.of(edits.map(entry => entry.change)).size == edits.size
    }
  })
}

test "an offline node stays offline, and its disk stays as it was, until it's brought online" {
  set_time_limit(120s)
  follow_random_scripts((command, before, cluster) => {
    for was in before.nodes {
      if before.presence(was.id) != :offline or command == :online(was.id) { continue }
      now = cluster.node(was.id)
      expect cluster.presence(was.id) == :offline
        and now.log == was.log
        and now.terms.current == was.terms.current
    }
  })
}
