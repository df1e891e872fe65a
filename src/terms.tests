test "a term is void only if every candidate that asked the node into it is retired" {
  var terms = Terms()
  terms.take_part_in(2, asker: none)
  terms.take_part_in(5, asker: 7)
  terms.take_part_in(each(5, 6), asker: 8)
  expect terms.are_void_after(2, id => id is 7 | 8)
  retired = each(7, 8)
  expect not terms.are_void_after(2, id => id == retired)
}

test "a term that binds a node is never void" {
  var terms = Terms()
  terms.take_part_in(2, asker: none)
  expect not terms.after_restart().are_void_after(1, _ => true)
}

test "going back to an earlier leader doesn't free a vote" {
  var terms = Terms()
  terms.take_part_in(5, asker: 7)
  terms.vote_for(7)
  terms.take_part_in(2, asker: none)
  expect terms.current == 5 and terms.may_vote_for(7) and not terms.may_vote_for(8)
}

test "hearing of a term only changes where a node would stand, until it restarts" {
  var terms = Terms()
  terms.hear_of(9)
  expect terms.current == 0 and terms.next() == 10 and terms.after_restart().next() == 1
}
