// Who the members are, as of some entry of a log.
import ./log_entries { Change, Entry }
import ./ranges { Positive }

pub type Members {
  pub readonly founders: Positive,  // Nodes 1 to this were members from the start.
  newcomers: Map<Int, Int> = Map(),  // The other members, each with its join entry's number.
  pub readonly retired: Frozen<Set<Int>> = Frozen.of(Set()),  // These can never be members again.
  pub readonly size: Int,
  pub readonly changed_at: Int = 0,  // The number of the latest join or retirement.
}

// Why a node can't join, or can't be retired.
pub type Objection = already_member(Int) | was_retired(Int) | not_member(Int) | last_member(Int)

pub fn Members.new(founders: Positive) -> Members { Members { founders, size: founders } }

pub fn Members.is_founder(self, id: Int) -> Bool { 1 <= id <= @founders }

pub fn Members.has(self, id: Int) -> Bool {
  if @is_founder(id) { not @retired.has(id) } else { @newcomers.has(id) }
}

// Whether a node is or was a member.
pub fn Members.has_joined(self, id: Int) -> Bool { @has(id) or @retired.has(id) }

// In order of number.
pub fn Members.list(self) -> List<Int> {
  claim every id: Int {
    if @has(id) { result.has(id) }
  }

  var ids = List.filled_by(@founders, at => at + 1)
  prove every id in 1..=@founders { ids[id - 1] == id }
  if @retired.is_empty() and @newcomers.is_empty() { return ids }
  ids.retain(id => not @retired.has(id))
  ids + @newcomers.keys().sorted()
}

// The number of a member's join entry. A founder has none, and counts as having joined at 0.
pub fn Members.joined_at(self, id: Int) -> Int? {
  if not @has(id) { none } else if @is_founder(id) { 0 } else { @newcomers[id] }
}

pub fn Members.objection(self, change: Change) -> Objection? {
  match change {
    :join(id) if @has(id) => :already_member(id)
    :join(id) if @retired.has(id) => :was_retired(id)
    :retire(id) if not @has(id) => :not_member(id)
    :retire(id) if @size == 1 => :last_member(id)
    else => none
  }
}

// An entry that has been counted already changes nothing, so a stretch may be repeated.
pub fn Members.apply(edit self, entry: Entry) {
  claim @founders == old @founders
  claim @changed_at > old @changed_at or identical(self, old self)
  claim every id: Int {
    if @retired.has(id) { (old @retired).has(id) or entry.change == :retire(id) }
  }

  if entry.number <= @changed_at { return }
  match entry.change {
    :join(id) => @newcomers[id] = entry.number
    :retire(id) => {
      _ = @newcomers.swap_remove(id)
      _ = @retired.edit_value(retired => retired.add(id))
    }
    :set(_, _) | :delete(_) | :reset(_) | :begin_term => return
  }

  @size = @list().size
  @changed_at = entry.number
}

pub fn Members.apply_all(edit self, entries: [Entry]) {
  for entry in entries { @apply(entry) }
}

pub fn Members.after(self, entries: [Entry]) -> Members {
  claim result.founders == @founders
  claim every id: Int {
    if result.retired.has(id) {
      @retired.has(id) or any entry in entries { entry.change == :retire(id) }
    }
  }

  var members = self
  members.apply_all(entries)
  members
}
