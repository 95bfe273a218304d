import ./events { after_all, answering, answering_second, assigning, chat_after, dropping }
import ./events { first_order, second_order, step_key }
import ./prepared { parcel }

const hold = step_key(parcel.id, 3)

test "a removed copy's step, countdown and copied reply wait out a visit, and then go together" {
  visits = each(0, 1, 2)
  var chat = chat_after([
    assigning(parcel),
    :assign(parcel, :new_order),
    answering("order number", "48231"),
    answering_second("order number", "50112"),
    answering("address", "4 Mill Lane"),
    :carry_out(hold),
    :watch_step(hold),
    dropping(parcel),
  ])

  for _ in 0..visits {
    chat.apply(:move(parcel.id, second_order, :existing(first_order)), 0)
    expect chat.entry(hold)?.stage == :to_do
    expect chat.promises[0].is_left_over and chat.last_copied?.is_left_over == true
    chat.apply(:move(parcel.id, first_order, :existing(second_order)), 0)
    expect chat.promises[0].topic?.subject == first_order and chat.last_copied?.key == hold
  }

  moved = after_all(chat, [assigning(parcel), :move(parcel.id, first_order, :new_order)])
  there = Key.step(parcel.id, 3, Item { order: 3, number: 1 })
  expect moved.entry(there)?.stage == :reopened and moved.last_copied?.key == there
  expect moved.promises[0].topic?.subject == Subject.order(3)
}
