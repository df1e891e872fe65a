// Describes a cluster: the space that each node has saved, its labels, and its segments.
import unicode
import ./cluster { Cluster }
import ./log_entries { Change, Entry, Word }
import ./node { Node }
import ./workload { Tally, Workload }

// The simulated disk takes 8 bytes for a number or a length, and 1 for the kind of change.
fn bytes_of(entry: Entry) -> Int {
  9 + match entry.change {
    :set(_, label) => 24 + label.size
    :delete(_) => 16
    :reset(_) | :join(_) | :retire(_) => 8
    :begin_term => 0
  }
}

// A change, as a script would write it.
pub fn describe(change: Change) -> Text {
  match change {
    :set(word, label) => "set {word.sentence} {word.position} {label}"
    :delete(word) => "delete {word.sentence} {word.position}"
    :reset(sentence) => "reset {sentence}"
    :begin_term => "new leader"
    :join(id) => "join {id}"
    :retire(id) => "retire {id}"
  }
}

pub fn segments(node: Node) -> Text {
  log = node.log
  var text = "node {node.id} has applied {log.applied} of {log.last}\n"
  for segment in log.segments {
    if segment.entries.is_empty() { continue }
    entries = segment.entries.map(entry => "{entry.number} {describe(entry.change)}")
    text.add("  {segment.end - log.segment_size + 1}-{segment.end}: {entries.join(" | ")}\n")
  }

  text
}

pub fn random_run(cluster: Cluster, workload: Workload, tally: Tally) -> Text {
  committed =
    cluster.history.entries.count(entry => entry.change is :set(_, _) | :delete(_) | :reset(_))
  outages = tally.outages.with_noun("follower", "followers")
  isolations = tally.isolations.with_noun("leader", "leaders")
  interruptions = tally.interruptions.with_noun("cleaning", "cleanings")
  members = if workload.replacements > 0 { changes_of_members(cluster) } else { "" }
  """
    Edits: {workload.edits.with_commas()} offered, {committed.with_commas()} committed.
    Faults: {outages} taken offline, {isolations} isolated, {interruptions} interrupted.
    {members}Reads: {tally.reads_served.with_commas()} served, {tally.reads_refused.with_commas()} refused.

    """
}

fn changes_of_members(cluster: Cluster) -> Text {
  joined = cluster.history.member_changes.count((change, _) => change is :join(_))
  retired = cluster.history.member_changes.count((change, _) => change is :retire(_))
  "Members: {joined.with_commas()} joined, {retired.with_commas()} retired.\n"
}

pub fn summary(cluster: Cluster) -> Text {
  full = cluster.history.entries
  size = "{full.size.with_noun("entry", "entries")}, {full.sum(bytes_of).with_commas()} bytes"
  "The full log would have {size}.\n"
    + space_table(cluster)
    + held_back(cluster)
    + final_labels(cluster)
}

// A node is compared with the full log as far as it has applied, so lagging doesn't count as
// saving.
fn space_table(cluster: Cluster) -> Text {
  var rows: List<List<Text>> = [
    ["node", "state", "applied", "entries", "deletions", "bytes", "saved", ""],
  ]
  for id in cluster.members() {
    node = cluster.node(id)
    stored = node.log.entries(0, node.log.applied)
    bytes = stored.sum(bytes_of)
    full_bytes = cluster.history.entries[..node.log.applied].sum(bytes_of)
    saved = full_bytes - bytes
    rows.push([
      "{node.id}",
      state_of(cluster, node),
      node.log.applied.with_commas(),
      stored.size.with_commas(),
      stored.count(entry => entry.change.is_deletion()).with_commas(),
      bytes.with_commas(),
      saved.with_commas(),
      "({if full_bytes == 0 { 0 } else { saved * 100 / full_bytes }}%)",
    ])
  }

  unicode.format_table(rows, [:left, :left, :right, :right, :right, :right, :right, :left])
}

fn state_of(cluster: Cluster, node: Node) -> Text {
  match cluster.presence(node.id) {
    :online => if cluster.leader() == node.id { "leader" } else { "follower" }
    :isolated => "isolated"
    :offline => "offline"
  }
}

// Who is keeping deletions in the others' logs.
fn held_back(cluster: Cluster) -> Text {
  var text = ""
  for id in cluster.members() {
    joined = cluster.history.members.joined_at(id) else panic("it was listed as a member")
    unapplied = cluster.history.entries[max(cluster.node(id).log.applied, joined)..]
    count = unapplied.count(entry => entry.change.is_deletion())
    if count > 0 {
      text.add("Node {id} holds back {count.with_noun("deletion")}.\n")
    }
  }

  text
}

// Nodes that have the same labels as of the same entry.
data Agreement { as_of: Int, labels: List<(Word, Text)>, ids: List<Int> = [] }

fn final_labels(cluster: Cluster) -> Text {
  var agreements = List<Agreement>(), refusals = ""
  for id in cluster.members() {
    node = cluster.node(id)
    labels = node.read_all() else {
      refusals.add("Node {node.id} shows no labels, as it's {partway(node.log.horizon)}.\n")
      continue
    }

    as_of = node.log.applied
    if edit agreements.first_where(other => other.as_of == as_of and other.labels == labels)
        is some(same) {
      same.ids.push(node.id)
    } else {
      agreements.push(Agreement { as_of, labels, ids: [node.id] })
    }
  }

  agreements.map(agreement => agreement.text()).join("") + refusals
}

pub fn partway(until: Int) -> Text { "partway through a stretch with gaps, until entry {until}" }

fn Agreement.text(self) -> Text {
  nodes = if @ids.size == 1 { "node" } else { "nodes" }
  var text = "Labels of {nodes} {@ids.map(id => "{id}").join(", ")} as of entry {@as_of}:\n"
  if @labels.is_empty() { text.add("  none\n") }
  for sentence in @labels.chunks_by(((word, _)) => word.sentence) {
    words = sentence.map(((word, label)) => "{word.position}={label}")
    text.add("  sentence {sentence[0].0.sentence}: {words.join(" ")}\n")
  }

  text
}
