test "a wait that's over stays out of her delay, even if the clock is set back into it" {
  waiting = Chat(1, "Maya", 0).after(:promise(none, 1), 5).after(:agent_asked, 10)
  chat = after_a_wait(waiting, :customer_wrote, 100, [
    (:agent_asked, 40),
    (:customer_wrote, 50),
    (:check_back(none), 107),
  ])

  expect [10, 60, 100, 1000].map(now => chat.turns.time_of(:agent, now)) == [10, 10, 10, 910]
  expect chat.promises[0].lateness(chat.turns, 1000) == 7
}
