// The client, which can reach any node that's running. It submits changes, and waits for them.
part of cluster

// An edit waits this long and no longer, even while a node that it needs is catching up. The other
// waits go on for as long as their Patience lasts.
const max_edit_ticks = 2000

pub type Submission =
  | confirmed(number: Int)
  | undecided
  | no_leader
  | earlier_change_undecided
  | refused(Objection)

pub fn Cluster.wait(edit self, ticks: Int) {
  for _ in 0..ticks { @tick() }
}

// Hands an edit to the leader, if there is one, without waiting.
pub fn Cluster.offer(edit self, change: Change) -> Position? {
  edit leader = @nodes[(try @leader()) - 1]
  position = leader.propose(change)
  @history.record(leader.log)
  position
}

// Hands a join or a retirement to the leader without waiting. Returns its term if it takes it.
pub fn Cluster.offer_member_change(edit self, change: Change) -> Int? {
  edit leader = @nodes[(try @leader()) - 1]
  if leader.propose_member_change(change) { leader.terms.current } else { none }
}

// Waits for a change to be committed. It's only offered again once it's certain to have been lost.
pub fn Cluster.submit(edit self, change: Change) -> Submission {
  if change.changes_members() { @submit_member_change(change) } else { @submit_edit(change) }
}

fn Cluster.submit_edit(edit self, change: Change) -> Submission {
  var offered: Position? = none
  for _ in 0..max_edit_ticks {
    if offered is none { offered = @offer(change) }
    if offered is some(position) {
      match @history.outcome(position) {
        :confirmed => return :confirmed(position.number)
        :lost => offered = none
        :undecided => {}
      }
    }

    @tick()
  }

  if offered is none { :no_leader } else { :undecided }
}

// A majority may need a newcomer, so the wait goes on for as long as one is catching up.
fn Cluster.submit_member_change(edit self, change: Change) -> Submission {
  if change == :join(@nodes.size + 1) { _ = @add_node() }

  var offered_in: Int? = none
  watch = @watch(only_newcomers: true)
  var patience = Patience(@lag(watch))
  while not patience.has_run_out() {
    decreases (
      patience.least_backlog,
      patience_ticks - patience.wasted_ticks,
      patience.uncopied,
      patience_ticks - patience.idle_ticks,
    )

    if offered_in is none and @leader() is some(id) and not @node(id).is_changing_members() {
      if @history.members.objection(change) is some(objection) { return :refused(objection) }
      offered_in = @offer_member_change(change)
    }

    @tick()
    patience.note(@lag(watch))
    if offered_in is some(term) {
      if @history.member_changes.get(change) is some(number) { return :confirmed(number) }
      if @history.has_moved_past(term) { offered_in = none }
    }
  }

  if offered_in is not none { return :undecided }
  if @leader() is some(id) and @node(id).is_changing_members() { return :earlier_change_undecided }
  if @history.members.objection(change) is some(objection) {
    :refused(objection)
  } else {
    :no_leader
  }
}

// Runs until the online members have caught up. Returns false if they stop making progress first.
pub fn Cluster.settle(edit self) -> Bool {
  watch = @watch(only_newcomers: false)
  var patience = Patience(@lag(watch))
  while not @is_settled() {
    decreases (
      patience.least_backlog,
      patience_ticks - patience.wasted_ticks,
      patience.uncopied,
      patience_ticks - patience.idle_ticks,
    )

    if patience.has_run_out() { return false }
    @tick()
    patience.note(@lag(watch))
  }

  true
}

// If every member is online, each also has to have heard that all the others have caught up.
fn Cluster.is_settled(self) -> Bool {
  leader = @leader() else return false
  if @node(leader).is_changing_members() { return false }
  last = @node(leader).log.last
  members = @members()
  is_everyone_online = members.all(id => @presence(id) == :online)
  @is_member(leader) and @presence(leader) == :online and members.all(id => {
    node = @node(id)
    @presence(id) != :online
      or (node.log.applied == last and (node.all_applied == last or not is_everyone_online))
  })
}

// What a wait keeps an eye on.
data Watch {
  only_newcomers: Bool,
  last_entry: Int,  // When the wait began. Later ones don't count, since every election adds one.
}

fn Cluster.watch(self, only_newcomers: Bool) -> Watch {
  last_entry = @nodes.map(node => node.log.last).max() else panic("there are nodes")
  Watch { only_newcomers, last_entry }
}

fn Cluster.is_watched(self, watch: Watch, id: Int) -> Bool {
  not watch.only_newcomers or id > @founders
}

fn Cluster.lag(self, watch: Watch) -> Lag {
  uncopied = @nodes.sum(node => {
    if @is_watched(watch, node.id) { max(watch.last_entry - node.log.last, 0) } else { 0 }
  })

  Lag { backlog: @backlog(watch), uncopied }
}

// How much the online nodes have still to store, and still to apply, to reach the longest of their
// logs. So mere growth of the logs isn't progress. This includes a node that's still joining, since
// the members may be waiting for it.
fn Cluster.backlog(self, watch: Watch) -> Size {
  online = @nodes.map(node => node.id).filter(id => {
    @presence(id) == :online and not @history.members.retired.has(id)
  })

  longest = online.map(id => @node(id).log.last).max() else return 0
  leader = @leader()
  online.filter(id => @is_watched(watch, id)).sum(id => {
    node = @node(id)
    log = node.log

    // If the leader lacks the log's last entries, or the join that they were copied for, they're
    // going to be replaced.
    agrees = leader is some(chosen)
      and @node(chosen).log.has(log.position(log.last))
      and @node(chosen).log.has(node.joining.entry)
    stored = if agrees { log.last } else { log.applied }
    (longest - stored) + (longest - log.applied)
  })
}
