import ./chat { Event }

fn chat_after(id: Int, events: [(Event, Time)]) -> Chat {
  var chat = Chat(id, "Someone", 0)
  for (event, time) in events { chat.apply(event, time) }
  chat
}

fn order(chats: [Chat], now: Time) -> List<Int> { queue(chats, now).map(place => place.chat) }

test "a promise overtakes a waiting customer half a minute before it's due" {
  chats = [chat_after(1, [(:promise(none, 2), 0)]), Chat(2, "Ben", 10)]
  expect order(chats, 89) == [2, 1]
  expect order(chats, 90) == [1, 2]
}

test "the promise that's due first comes first, whichever was made first" {
  chats = [chat_after(1, [(:promise(none, 5), 0)]), chat_after(2, [(:promise(none, 1), 20)])]
  expect order(chats, 21) == [2, 1]
  expect order(chats, 1000) == [2, 1]
}

test "the longest wait comes first, and a tie goes to the older chat" {
  expect order([Chat(1, "Maya", 30), Chat(2, "Ben", 10), Chat(3, "Ola", 10)], 40) == [2, 3, 1]
}

test "a customer who writes during a promise is owed a reply" {
  chat = chat_after(1, [(:promise(none, 5), 0), (:customer_wrote, 20)])
  expect place_of(chat, 25) == Place { chat: 1, need: :reply, time: 20 }
}

test "nobody is next until a quiet customer needs a nudge" {
  chats = [chat_after(1, [(:agent_asked, 10)])]
  expect up_next([], 0) is none
  expect up_next(chats, 189) is none
  expect up_next(chats, 190) == Place { chat: 1, need: :nudge, time: 10 }
}

test "a promise that has been kept no longer counts" {
  chat = chat_after(1, [(:promise(none, 1), 0), (:check_back(none), 30), (:agent_asked, 31)])
  expect up_next([chat], 100) is none
}
