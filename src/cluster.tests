import ./log_entries { Entry }
import ./model { label_as_of, labels_of, members_of, word }
import ./ranges { Positive }

const a = word(1, 1)

// Its network loses nothing.
fn new_cluster(
  founders: Positive = 3,
  segment_size: Positive = 2,
  batch_size: Positive = 2,
  seed: Int = 1,
) -> Cluster {
  Cluster(Config { founders, segment_size, batch_size }, Weather {}, seed)
}

fn Cluster.settled(take self) -> Cluster {
  expect @settle()
  self
}

fn labeled(label: Str) -> Cluster {
  var cluster = new_cluster()
  expect cluster.submit(:set(a, label)) == :confirmed(2) and cluster.settle()
  cluster
}

// Keeps offering a change, and stops as soon as it's committed, before most nodes know that.
fn Cluster.try_member_change(edit self, change: Change, ticks: Int) {
  if change == :join(@nodes.size + 1) { _ = @add_node() }
  for _ in 0..ticks {
    if @history.members.objection(change) is not none { return }
    _ = @offer_member_change(change)
    @tick()
  }
}

// Catching a node that disagrees with the full log

// One node comes from a run in which entry 2 was another edit, as if a bug had changed it.
fn with_stray_node(id: Int, change: Change) -> Cluster {
  var cluster = labeled("X"), other = new_cluster()
  expect other.submit(change) == :confirmed(2) and other.settle()
  cluster.nodes[id - 1] = other.node(id)
  cluster
}

test "a read that differs from the full log is caught" {
  cluster = with_stray_node(2, each(:set(a, "wrong"), :delete(a)))
  expect cluster.read(2, a) fails Mismatch { node: 2, as_of: 2 }
  expect cluster.read(2, a, 2) fails Mismatch { node: 2, as_of: 2 }
  expect cluster.read(each(1, 3), a) == :served("X", 2)
}

test "a read of a label that the full log never had is caught" {
  cluster = with_stray_node(2, :set(word(2, 2), "X"))
  expect cluster.read(2, word(2, 2)) fails Mismatch { node: 2, as_of: 2 }
}

test "final labels that differ from the full log are caught on any node, even one that's away" {
  id = each(1, 2, 3)
  var cluster = with_stray_node(id, each(:set(a, "wrong"), :delete(a)))
  cluster.set_presence(id, each(Presence.all))
  expect cluster.check_labels() fails mismatch and mismatch == Mismatch { node: id, as_of: 2 }
}

// Faults

// Only a restart makes a settled node forget what the others have applied.
fn has_restarted(node: Node) -> Bool {
  node.all_applied == 0 and not node.is_leader() and not node.is_cleaning()
}

test "an interruption restarts the node after that many writes, even if the pass has ended" {
  var cluster = labeled("X")
  expect cluster.node(1).is_leader() and cluster.node(1).all_applied == 2

  // The pass drafts one segment, swaps it in, and clears up.
  writes = each(0, 1, 2, 3, 99)
  expect cluster.interrupt_cleaning(1, writes) == (writes < 3)
  expect cluster.nodes.map(has_restarted) == [true, false, false]
  expect cluster.node(1).log.entry_count() == if writes < 2 { 2 } else { 1 }
  expect cluster.node(1).log.draft is none and cluster.read(1, a) == :served("X", 2)
}

test "going offline restarts a node, and being isolated doesn't" {
  var cluster = labeled("X")
  presence = each(Presence.all)
  cluster.set_presence(2, presence)
  expect cluster.nodes.map(has_restarted) == [false, presence == :offline, false]
}

test "no message reaches an isolated node" {
  var cluster = labeled("X")
  cluster.set_presence(3, :isolated)
  expect cluster.submit(:set(a, "Y")) == :confirmed(3) and cluster.settle()
  expect cluster.node(3).log.last == 2
}

// Elections, and retired nodes

test "a lost leader is replaced within a few terms, however many members there are" {
  founders = each(3, 4, 9, 30, 100, 300, 1000)
  var cluster = new_cluster(founders, seed: each(0..10)).settled()
  cluster.set_presence(1, :offline)
  expect cluster.settle() and cluster.nodes.all(node => node.terms.current <= 10)
}

test "a leader that restarts while retiring itself finishes the job, though it alone has the entry" {
  var cluster = new_cluster(founders: 2, seed: each(0..20)).settled()
  expect cluster.offer_member_change(:retire(1)) is not none
  expect cluster.offer(:reset(1))?.number == 3
  cluster.restart(1)
  expect cluster.settle() and cluster.members() == [2] and cluster.leader() == 2
}

test "a node whose retirement was lost catches up, however late its term" {
  var cluster = new_cluster().settled()
  expect cluster.offer_member_change(:retire(1)) is not none
  expect cluster.offer(:reset(1))?.number == 3
  cluster.restart(1)
  cluster.set_presence(1, :isolated)
  cluster.wait(1000)
  cluster.set_presence(1, :online)
  expect cluster.settle() and cluster.node(1).voters.list() == [1, 2, 3]
}

test "a member that was cut off while all the others were replaced catches up" {
  var cluster = labeled("X")
  cluster.set_presence(3, :isolated)
  changes: List<Change> = [:join(4), :join(5), :retire(1), :retire(2)]
  for change in changes { expect cluster.submit(change) is :confirmed(_) }
  cluster.wait(1000)

  // With node 5 away, there may be no leader without node 3's vote.
  for id in [1, 2] { cluster.set_presence(id, each(:online, :offline)) }
  cluster.set_presence(5, each(:online, :offline))
  if each(true, false) { cluster.restart(4) }
  cluster.set_presence(3, :online)
  expect cluster.settle() and cluster.node(3).members.list() == [3, 4, 5]
}

test "a retired node deposes no leader, even through a member that hasn't heard it was retired" {
  var cluster = new_cluster(founders: 5, batch_size: 1, seed: each(0..10)).settled()
  cluster.set_presence(4, :offline)
  for _ in 0..50 { _ = cluster.offer(:reset(1)) }

  retired = each(1, 5)
  cluster.set_presence(retired, each(Presence.all))
  expect cluster.submit(:retire(retired)) is :confirmed(_) and cluster.settle()
  leader = cluster.leader()
  last = cluster.history.entries.size

  cluster.set_presence(retired, each(Presence.all))
  cluster.wait(300)
  for id in [retired, 4] { cluster.set_presence(id, :online) }
  for now in 0..600 {
    if now == 20 { cluster.restart(4) }
    cluster.tick()
    expect cluster.leader() == leader
  }

  expect cluster.history.entries.size == last and cluster.node(4).log.applied == last
}

// A member has missed the retirements of others, which are now back and running. It's an
// old leader, a follower or a newcomer, but it hasn't stood for election meanwhile.
fn with_retired_running(founders: Int, retired: Int, seed: Int) -> (Cluster, Int) {
  var cluster = new_cluster(founders, batch_size: 1, seed: seed)
  for _ in 0..5 { expect cluster.submit(:reset(1)) is :confirmed(_) }
  away = each(1, 2, founders + 1)
  if away > founders { expect cluster.submit(:join(away)) is :confirmed(_) }
  cluster.set_presence(away, if away == 2 { :offline } else { :isolated })

  // One that's online gets its retirement, but doesn't hear that it's committed.
  presence = each(:online, Presence.isolated)
  for _ in 0..retired {
    expect cluster.settle()
    others = cluster.members().filter(id => id != away and id != cluster.leader())
    id = others[others.size - 1]
    cluster.set_presence(id, presence)
    expect cluster.submit(:retire(id)) is :confirmed(_)
  }

  for id in cluster.history.members.retired.keys() { cluster.set_presence(id, :online) }
  cluster.wait(300 + seed)  // So the member doesn't always return just before a heartbeat.
  (cluster, away)
}

test "no retired node deposes a working leader, through any member that has been away" {
  set_time_limit(120s)
  var (cluster, away) = with_retired_running(founders: 5, retired: each(1, 2), seed: each(0..40))
  leader = cluster.leader()
  last = cluster.history.entries.size
  cluster.set_presence(away, :online)
  cluster.wait(200)
  expect cluster.leader() == leader and cluster.history.entries.size == last
}

test "no retired node deposes a leader that has only just been elected" {
  set_time_limit(120s)
  var (cluster, away) = with_retired_running(founders: 6, retired: 1, seed: each(0..40))
  cluster.set_presence(away, :online)
  cluster.wait(each(0, 100))
  cluster.set_presence(cluster.leader() else panic("it hasn't been deposed"), :offline)
  while cluster.leader() is none { cluster.tick() }
  cluster.wait(6)
  leader = cluster.leader()
  cluster.wait(100)
  expect leader is some(id) and cluster.leader() == id
}

test "however many retired nodes are running, a bare majority elects a leader" {
  set_time_limit(120s)
  var (cluster, away) = with_retired_running(founders: 15, retired: 12, seed: each(0..10))
  cluster.set_presence(cluster.leader() else panic("it has settled"), :offline)
  cluster.wait(5)  // The last of its messages are lost.
  cluster.set_presence(away, :online)
  cluster.wait(400)
  expect cluster.leader() is not none
}

// Storms of faults, compared with the model

fn is_member_change(entry: Entry) -> Bool { entry.change is :join(_) | :retire(_) }

// Checks the rules in NOTES.md against the model. `confirmed` has the edits that the client was
// told of.
fn expect_rules(cluster: Cluster, confirmed: [Entry]) {
  full = cluster.history.entries
  expect confirmed.all(entry => full[entry.number - 1] == entry)

  // The deletions after `slowest` are held back by some member.
  founders = cluster.node(1).config.founders
  marks = members_of(founders, full).map(id => {
    joined = full.first_where(entry => entry.change == :join(id))?.number else 0
    max(joined, cluster.node(id).log.applied)
  })

  slowest = marks.min() else panic("there are members")
  led_terms =
    cluster.nodes.filter_map(node => if node.is_leader() { node.terms.current } else { none })
  expect Set.of(led_terms).size == led_terms.size
  for node in cluster.nodes {
    applied = node.log.applied
    stored = node.log.entries(0, applied)
    expect node.all_applied <= slowest
    expect stored.all(entry => entry == full[entry.number - 1])
    expect full[min(slowest, applied)..applied].all(entry => {
      entry.change is :set(_, _) | :begin_term or stored.has(entry)
    })

    expect stored.count(is_member_change) == full[..applied].count(is_member_change)
    expect node.members.list() == members_of(founders, stored)
    expect node.voters.list() == members_of(founders, node.log.entries(0, node.log.last))

    // No member is read as of a time before it was one.
    if node.read(a) is :served(_, as_of) and node.id > founders {
      expect full[..as_of].any(entry => entry.change == :join(node.id))
    }

    if node.read_all() is some(served) {
      expect served == labels_of(full[..applied])
      expect labels_of(stored) == served
    }

    // Even a node that's partway will be right once it has the rest.
    expect labels_of(stored + full[applied..]) == labels_of(full)
  }
}

// Asks a node about a word as of some entry, which it may not have applied.
fn expect_read(node: Node, full: [Entry], target: Word, as_of: Int) {
  match node.read_as_of(target, as_of) {
    :served(label, _) => expect label == label_as_of(full, target, as_of)
    :partway(_) => expect node.log.is_partway()
    :unapplied(_) => expect as_of > node.log.applied
    :cleaned_away(_) => expect as_of < node.log.horizon
    :unjoined => panic("a read that names an entry goes by that")
  }
}

fn random_edit(edit rng: random.Rng, label: Int, sentences: Int) -> Change {
  target = word(rng.between(1, sentences), rng.between(1, 3))
  match rng.below(10) {
    0 => :reset(target.sentence)
    1..=3 => :delete(target)
    else => :set(target, "L{label}")
  }
}

// Each node that thinks it leads is offered a change of its own. A failed join is often repeated.
fn offer_member_changes(edit cluster: Cluster, edit rng: random.Rng) {
  if cluster.history.member_changes.has(:join(cluster.nodes.size)) or rng.chance(0.05) {
    _ = cluster.add_node()
  }

  highest = cluster.nodes.size
  members = cluster.members()
  for edit node in cluster.nodes {
    _ = node.propose_member_change(
      if rng.below(6) < members.size {
        :retire(members[rng.below(members.size)])
      } else {
        :join(rng.between(highest - 1, highest))
      }
    )
  }
}

data Storm { partway_count: Int, changes: Int }

// Any node may fail at any time, so there's often no majority.
fn run_storm(seed: Int, changes_members: Bool = false) -> Storm {
  var rng = random.new(seed)
  config = Config {
    founders: rng.between(1, 5),
    segment_size: rng.between(1, 6),
    batch_size: rng.between(1, 4),
    sparse_percent: rng.between(0, 100),
    cleans_itself: rng.chance(0.8),
  }

  weather = Weather { loss_percent: rng.below(30), repeat_percent: rng.below(30) }
  var cluster = Cluster(config, weather, seed)
  var waiting = List<(Position, Change)>(), confirmed = List<Entry>(), partway_count = 0

  // In a larger corpus, a label that came back on a newcomer isn't overridden before it's seen.
  sentences = if changes_members { rng.between(1, 12) } else { 3 }
  if changes_members { _ = cluster.add_node() }
  var reader = random.stream(seed, -1)
  for now in 0..1000 {
    if changes_members and rng.chance(0.03) { offer_member_changes(edit cluster, edit rng) }

    // A node that isn't a member has its turn too, but less often.
    var id = rng.between(1, cluster.nodes.size)
    while not cluster.is_member(id) and rng.chance(0.7) { id = rng.between(1, cluster.nodes.size) }
    match rng.below(200) {
      0 => cluster.set_presence(id, :offline)
      1 => cluster.set_presence(cluster.leader() else id, :isolated)
      2..=7 => cluster.set_presence(id, :online)
      8 | 9 => _ = cluster.interrupt_cleaning(id, rng.below(6))
      10..=13 => cluster.clean(id)
      14..=50 => {
        // Each node that thinks it leads takes edits, so deposed leaders compete with the real one.
        change = random_edit(edit rng, now, sentences)
        if cluster.nodes[id - 1].propose(change) is some(position) {
          waiting.push((position, change))
        }

        cluster.history.record(cluster.node(id).log)
        if cluster.offer(change) is some(position) { waiting.push((position, change)) }
      }
      else => {}
    }

    cluster.tick()
    for (position, change) in waiting {
      if cluster.history.outcome(position) == :confirmed {
        confirmed.push(Entry { number: position.number, change })
      }
    }

    waiting.retain(((position, _)) => cluster.history.outcome(position) == :undecided)
    expect_rules(cluster, confirmed)
    for node in cluster.nodes {
      target = word(reader.between(1, sentences), reader.between(1, 3))
      as_of =
        reader.between(max(node.log.horizon - 10, 0), max(node.log.horizon, node.log.applied) + 1)
      expect_read(node, cluster.history.entries, target, as_of)
    }

    partway_count += cluster.nodes.count(node => node.log.is_partway())
  }

  for id in 1..=cluster.nodes.size { cluster.set_presence(id, :online) }
  expect cluster.settle()
  for id in cluster.members() {
    cluster.clean(id)
    expect cluster.node(id).read_all() == labels_of(cluster.history.entries)
  }

  expect_rules(cluster, confirmed)
  Storm { partway_count, changes: cluster.history.member_changes.size }
}

test "the rules hold after every tick of a storm, and all nodes agree once it's over" {
  set_time_limit(120s)
  var partway_count = 0
  for seed in 0..200 { partway_count += run_storm(seed).partway_count }
  expect partway_count > 1000  // The storms do reach the case that matters.
}

test "the rules hold after every tick of a storm in which members join and retire" {
  set_time_limit(120s)
  var changes = 0
  for seed in 0..200 { changes += run_storm(seed, changes_members: true).changes }
  expect changes > 1000
}

test "the rules hold in a storm from any seed" (seed: Int) {
  set_time_limit(120s)
  _ = run_storm(seed)
  _ = run_storm(seed, changes_members: true)
}

// Recovery, whatever came before

// The members, and what they'd be under each change that's undecided.
fn Cluster.possible_members(self) -> List<List<Int>> {
  var possible: List<List<Int>> = [@members()]
  for node in @nodes {
    for entry in node.log.entries(@history.entries.size, node.log.last).filter(is_member_change) {
      if @history.outcome(node.log.position(entry.number)) == :undecided {
        possible.push(members_of(@founders, @history.entries + [entry]))
      }
    }
  }

  possible
}

// Leaves just enough members online to be a majority, with and without any undecided change. Each
// other node may be online or not.
fn Cluster.keep_bare_majority(edit self, edit rng: random.Rng) {
  // A change that a leader hasn't written yet is in no log, so it's dropped.
  for edit node in @nodes {
    if node.is_changing_members() and node.voters.changed_at <= node.log.applied { node.restart() }
  }

  possible = @possible_members()
  var ids = @nodes.map(node => node.id), online = Set.of(ids)
  rng.shuffle(edit ids)
  if rng.chance(0.5) { ids.sort_by(id => -@node(id).log.applied) }  // Those that lag most stay.
  for id in ids {
    if not possible.any(members => members.has(id)) and rng.chance(0.7) { continue }
    _ = online.swap_remove(id)
    if possible.any(members => 2 * members.count(member => online.has(member)) <= members.size) {
      online.add(id)
    }
  }

  for id in ids {
    if online.has(id) {
      @set_presence(id, :online)
    } else if @presence(id) == :online {
      @set_presence(id, if rng.chance(0.5) { :isolated } else { :offline })
    }
  }
}

// Unlike in a storm, nodes stay away for long, so they miss elections and changes of members.
fn with_random_past(edit rng: random.Rng) -> Cluster {
  founders = rng.between(2, 5)
  batch_size = rng.between(1, 2)
  var cluster =
    new_cluster(founders, segment_size: 1, batch_size: batch_size, seed: rng.below(1000))
  for step in 0..rng.between(5, 30) {
    members = cluster.members()
    id = members[rng.below(members.size)]
    ticks = if rng.chance(0.8) { 150 } else { rng.below(30) }
    match rng.below(12) {
      0..=2 => {
        for _ in 0..2 { _ = cluster.offer(random_edit(edit rng, step, sentences: 1)) }
        cluster.wait(ticks / 10)
        for member in members {
          if rng.chance(0.5) { cluster.clean(member) }
        }
      }
      3..=5 => {
        newest = cluster.nodes.size
        is_repeat = cluster.history.members.objection(:join(newest)) is none and rng.chance(0.5)
        newcomer = if is_repeat { newest } else { newest + 1 }
        cluster.try_member_change(:join(newcomer), ticks)
        cluster.set_presence(newcomer, Presence.all[rng.below(3)])
      }
      6 | 7 => cluster.try_member_change(:retire(id), ticks)
      8 => cluster.set_presence(cluster.leader() else id, :isolated)
      9 => cluster.set_presence(id, Presence.all[rng.below(3)])
      else => {
        cluster.keep_bare_majority(edit rng)
        cluster.wait(rng.below(100))
      }
    }
  }

  cluster
}

fn expect_recovery(seed: Int) {
  var rng = random.new(seed), cluster = with_random_past(edit rng)
  cluster.keep_bare_majority(edit rng)
  expect cluster.submit(:set(a, "X")) is :confirmed(_) and cluster.settle()
  expect_rules(cluster, [])
}

test "a bare majority elects a leader and confirms an edit, whatever came before" {
  set_time_limit(120s)
  expect_recovery(each(0..1000))
}

test "a bare majority confirms an edit after a past from any seed" (seed: Int) {
  expect_recovery(seed)
}
