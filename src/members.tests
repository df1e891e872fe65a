import ./model { members_of, numbered }

test "a change that makes no sense meets an objection" {
  members = Members(2).after(numbered([:retire(1), :join(3), :retire(3)]))
  expect members.objection(:join(2)) == :already_member(2)
  expect members.objection(:retire(2)) == :last_member(2)
  expect members.objection(:retire(4)) == :not_member(4) and members.objection(:join(4)) is none

  retired = each(1, 3)
  expect members.objection(:join(retired)) == :was_retired(retired)
  expect members.objection(:retire(retired)) == :not_member(retired)
}

test "a repeated join doesn't bring back a retired node" {
  entries = numbered([:join(2), :retire(2)])
  expect Members(1).after(entries + entries[..1]).list() == [1]
}

type Id = Int where 1 <= it <= 5

test "the members agree with the model, and there's always one" (steps: List<(Bool, Id)>) {
  var members = Members(2), entries = List<Entry>()
  for (is_join, id) in steps {
    entry = Entry {
      number: entries.size + 1,
      change: if is_join { :join(id) } else { :retire(id) },
    }

    if members.objection(entry.change) is not none { continue }
    members.apply(entry)
    entries.push(entry)
    expect members.list() == members_of(2, entries) and not members.list().is_empty()
    expect members.joined_at(id) == if is_join { entry.number } else { none }
  }
}
