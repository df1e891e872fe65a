// Carries out a script's commands on a cluster.
import ./cluster { Cluster }
import ./log_entries { Change, Word }
import ./members { Objection }
import ./report
import ./script { Command }

// Returns what the command prints.
pub fn perform(edit cluster: Cluster, command: Command) -> Text {
  claim terminates

  // A read changes nothing on any node, and lets no time pass.
  claim if command is :read(_, _, _) { identical(cluster, old cluster) }

  match command {
    :submit(change) => return submit(edit cluster, change)
    :read(id, _, _) | :clean(some(id)) | :interrupt(id, _) if not cluster.is_member(id) =>
      return "{explain(:not_member(id))}\n"
    :read(id, word, entry) => return read_label(cluster, id, word, entry)
    :offline(id) => cluster.set_presence(id, :offline)
    :isolate(id) if cluster.presence(id) == :offline => return is_offline(id)
    :isolate(id) => cluster.set_presence(id, :isolated)
    :online(id) => cluster.set_presence(id, :online)
    :clean(some(id)) => return clean(edit cluster, id)
    :clean(none) => return clean_all(edit cluster)
    :interrupt(id, writes) => return interrupt(edit cluster, id, writes)
    :wait(ticks) => cluster.wait(ticks)
    :settle => if not cluster.settle() { return "the cluster didn't settle\n" }
    :show(id) => return report.segments(cluster.node(id))
  }

  ""
}

fn submit(edit cluster: Cluster, change: Change) -> Text {
  described = report.describe(change)
  match cluster.submit(change) {
    :confirmed(number) => "entry {number}: {described}\n"
    :undecided => "not confirmed, but may still take effect: {described}\n"
    :no_leader => "refused, as there's no leader: {described}\n"
    :earlier_change_undecided => "refused, as an earlier change is undecided: {described}\n"
    :refused(objection) => "refused, as {explain(objection)}: {described}\n"
  }
}

fn explain(objection: Objection) -> Text {
  match objection {
    :already_member(id) => "node {id} is already a member"
    :was_retired(id) => "node {id} was retired"
    :not_member(id) => "node {id} isn't a member"
    :last_member(id) => "node {id} is the last member"
  }
}

fn read_label(cluster: Cluster, id: Int, word: Word, entry: Int?) -> Text {
  reading = cluster.read(id, word, entry) else return is_offline(id)
  asked = "{word.sentence} {word.position}"
  match reading {
    :served(some(label), as_of) => "node {id} reads {asked} as of entry {as_of}: {label}\n"
    :served(none, as_of) => "node {id} reads {asked} as of entry {as_of}: no label\n"
    :partway(until) => "node {id} won't read {asked}: {report.partway(until)}\n"
    :unjoined => "node {id} won't read {asked}: it hasn't applied its join\n"
    :unapplied(as_of) => "node {id} won't read {asked}: it hasn't applied entry {as_of}\n"
    :cleaned_away(as_of) =>
      "node {id} won't read {asked}: cleaning may have discarded its label as of entry {as_of}\n"
  }
}

fn clean(edit cluster: Cluster, id: Int) -> Text {
  if cluster.presence(id) == :offline { return is_offline(id) }
  before = cluster.node(id).log.entry_count()
  cluster.clean(id)
  "node {id} cleaned: {discarded(cluster, id, before)}\n"
}

fn clean_all(edit cluster: Cluster) -> Text {
  var text = ""
  for id in cluster.members() { text.add(clean(edit cluster, id)) }
  text
}

fn interrupt(edit cluster: Cluster, id: Int, writes: Int) -> Text {
  if cluster.presence(id) == :offline { return is_offline(id) }
  before = cluster.node(id).log.entry_count()
  moment = if cluster.interrupt_cleaning(id, writes) { "while" } else { "after" }
  "node {id} lost power {moment} cleaning: {discarded(cluster, id, before)}\n"
}

fn discarded(cluster: Cluster, id: Int, before: Int) -> Text {
  count = before - cluster.node(id).log.entry_count()
  "discarded {count.with_commas()} of {before.with_noun("entry", "entries")}"
}

fn is_offline(id: Int) -> Text { "node {id} is offline\n" }
