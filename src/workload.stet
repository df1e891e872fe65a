// A random run: one edit and one read in each tick, while faults come and go.
import cli
import random
import ./cluster { Cluster }
import ./log_entries { Change, Word }
import ./ranges { Positive }

const tags: List<Text> = ["ADJ", "ADP", "ADV", "AUX", "DET", "NOUN", "PRON", "PROPN", "VERB"]

pub data Workload {
  edits: Size = 10_000,      // how many edits to offer, one in each tick
  sentences: Positive = 20,  // how many sentences the corpus has
  words: Positive = 8,       // how many words each sentence has
  faults: Size = 30,         // how many rounds to divide the run into, each with one fault
  replacements: Size = 0,    // how many times to replace a member with a new node
}

pub Workload is cli.Cli

pub data Tally {
  outages: Int = 0,
  interruptions: Int = 0,
  isolations: Int = 0,
  reads_served: Int = 0,
  reads_refused: Int = 0,
}

// The rounds take these in turn.
type Fault = follower_offline | cleaning_interrupted | leader_isolated

data Replacement { joining: Int, leaving: Int }

type Driver {
  workload: Workload,
  rng: random.Rng,
  tally: Tally = Tally {},
  to_interrupt: Int? = none,  // This node loses power the next time that it's caught cleaning.
  replacement: Replacement? = none,  // The one that's under way.
}

// Leaves every member online, though some may still have to catch up.
pub fn run(edit cluster: Cluster, workload: Workload, seed: Int) -> Tally {
  claim terminates

  _ = cluster.settle()  // If no leader emerges, the edits are refused, and the report shows that.

  var driver = Driver { workload, rng: random.new(seed) }
  for now in 0..workload.edits {
    driver.schedule_faults(edit cluster, now)
    driver.schedule_replacements(edit cluster, now)
    _ = cluster.offer(driver.random_edit())
    cluster.tick()
    driver.try_interrupting(edit cluster)
    driver.try_reading(cluster)
  }

  restore_all(edit cluster)
  driver.finish_replacement(edit cluster)
  driver.tally
}

// One falls due in the middle of each equal share of the run.
fn Workload.is_replacement_due(self, now: Int) -> Bool {
  (i128(now) * @replacements + @edits / 2) % @edits < @replacements
}

// A change is offered in every tick until it's committed, since a leader may lose it.
fn Driver.schedule_replacements(edit self, edit cluster: Cluster, now: Int) {
  if @replacement is some(replacement) and not cluster.is_member(replacement.leaving) {
    cluster.set_presence(replacement.leaving, :offline)
    if @to_interrupt == replacement.leaving { @to_interrupt = none }
    @replacement = none
  }

  if @replacement is none and @workload.is_replacement_due(now) {
    @replacement = Replacement { leaving: @random_member(cluster), joining: cluster.add_node() }
  }

  if @next_change(cluster) is some(change) { _ = cluster.offer_member_change(change) }
}

// The join comes first, so that even the only member can be replaced.
fn Driver.next_change(self, cluster: Cluster) -> Change? {
  Replacement { joining, leaving } = try @replacement
  if not cluster.is_member(joining) { return :join(joining) }
  if cluster.is_member(leaving) { :retire(leaving) } else { none }
}

fn Driver.finish_replacement(self, edit cluster: Cluster) {
  if @replacement is none { return }
  for _ in 0..2 {
    _ = cluster.settle()  // A change may be waiting behind many edits.
    _ = cluster.submit(@next_change(cluster) else return)
  }
}

// A node is away for the first half of a round, and has the second half to catch up.
fn Driver.schedule_faults(edit self, edit cluster: Cluster, now: Int) {
  rounds = min(@workload.faults, @workload.edits)
  if rounds == 0 { return }

  // A round needn't be a whole number of ticks. In these units, a tick is `rounds` long, and a
  // round is `edits` long.
  elapsed = i128(now) * rounds
  round = Int(elapsed / @workload.edits)
  into_round = elapsed % @workload.edits
  if into_round < rounds {
    restore_all(edit cluster)
    @begin_fault(edit cluster, Fault.all[round % Fault.all.size])
  } else if into_round >= @workload.edits / 2 {
    restore_all(edit cluster)
  }
}

fn Driver.begin_fault(edit self, edit cluster: Cluster, fault: Fault) {
  match fault {
    :follower_offline => {
      followers = cluster.members().filter(id => not cluster.node(id).is_leader())
      cluster.set_presence(@rng.choice(followers) else return, :offline)
      @tally.outages += 1
    }
    :cleaning_interrupted => @to_interrupt = @random_member(cluster)
    :leader_isolated => {
      leader = cluster.leader() else return
      if not cluster.is_member(leader) { return }
      cluster.set_presence(leader, :isolated)
      @tally.isolations += 1
    }
  }
}

fn restore_all(edit cluster: Cluster) {
  for id in cluster.members() { cluster.set_presence(id, :online) }
}

fn Driver.try_interrupting(edit self, edit cluster: Cluster) {
  id = @to_interrupt else return
  if not cluster.node(id).is_cleaning() or not @rng.chance(0.25) { return }
  cluster.restart(id)
  @tally.interruptions += 1
  @to_interrupt = none
}

fn Driver.try_reading(edit self, cluster: Cluster) {
  id = @random_member(cluster)
  match cluster.read(id, @random_word()) {
    some(:served(_, _)) => @tally.reads_served += 1
    some(:partway(_) | :unjoined | :unapplied(_) | :cleaned_away(_)) => @tally.reads_refused += 1
    none => {}
  }
}

fn Driver.random_member(edit self, cluster: Cluster) -> Int {
  members = cluster.members()
  members[@rng.between(1, members.size) - 1]
}

fn Driver.random_word(edit self) -> Word {
  Word {
    sentence: @rng.between(1, @workload.sentences),
    position: @rng.between(1, @workload.words),
  }
}

fn Driver.random_edit(edit self) -> Change {
  word = @random_word()
  match @rng.below(100) {
    0..=1 => :reset(word.sentence)
    2..=14 => :delete(word)
    else => :set(word, tags[@rng.below(tags.size)])
  }
}
