test "the two clocks take turns" {
  var turns = Turns(100)
  turns.pass_to(:customer, 110)
  turns.pass_to(:customer, 150)
  turns.pass_to(:agent, 400)
  expect (turns.time_of(:agent, 405), turns.time_of(:customer, 405)) == (15, 290)
  expect (turns.time_of(:agent, 200), turns.time_of(:customer, 200)) == (10, 90)
  expect turns.spans(405).map(span => span.to) == [110, 400, 405]
}

test "a clock that's set back gives nobody negative time" {
  var turns = Turns(100)
  turns.pass_to(:customer, 40)
  expect (turns.time_of(:agent, 50), turns.time_of(:customer, 50)) == (0, 0)
  expect (turns.time_of(:agent, 130), turns.time_of(:customer, 130)) == (0, 30)
}

test "the clocks agree with counting second by second" (moves: List<(Party, u8)>) {
  var turns = Turns(0), seconds = List<Party>()
  for (party, length) in moves {
    turns.pass_to(party, seconds.size)
    seconds.grow_by(length, party)
  }

  for until in [seconds.size / 2, seconds.size] {
    for party in Party.all {
      expect turns.time_of(party, until) == seconds[..until].count(it => it == party)
    }
  }
}
