import ./samples { cage, small_answer, small_lesson, small_puzzle }

fn score_of(wishes: Wishes, cages: [Cage]) -> Int { wishes.score(cages, small_answer()) }

test "a new fact beats a repeat, which beats a cage that wasn't asked for" {
  wishes = Wishes.of(small_lesson("6x7,6x2"))
  first = cage(:multiply, 42, [(0, 0), (0, 1)])
  fresh = score_of(wishes, [first, cage(:multiply, 12, [(2, 1), (2, 2)])])
  repeated = score_of(wishes, [first, cage(:multiply, 42, [(1, 1), (1, 2)])])
  unasked = score_of(wishes, [first, cage(:multiply, 14, [(1, 0), (2, 0)])])
  expect fresh > repeated > unasked
}

test "a fact that an earlier sheet had gives way to one that none has" {
  var wishes = Wishes.of(small_lesson("6x7,6x2"))
  wishes.note_granted(Fact { left: 7, operation: :multiply, right: 6 })
  expect score_of(wishes, [cage(:multiply, 12, [(2, 1), (2, 2)])])
    > score_of(wishes, [cage(:multiply, 42, [(0, 0), (0, 1)])])
}

test "a sheet's facts come rarest first, and its new ones are those that no sheet has had" {
  lesson = small_lesson("6x7,2x7,2x6")
  (had, fresh) = (lesson.facts[0], lesson.facts[1])
  var wishes = Wishes.of(lesson)
  wishes.note_granted(had)

  cages = small_puzzle().cages
  expect wishes.facts_in(cages, small_answer()) == [fresh, had]
  expect wishes.new_facts_in(cages, small_answer()) == [fresh]
  expect not wishes.are_stalled_by(cages, small_answer())
  expect wishes.are_stalled_by(cages[..1], small_answer())
}
