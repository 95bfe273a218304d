# Reviews

## 2027-01-09, at 4503090

I read the rules, the state and the views, and drove the page in the simulated browser and in
Chromium. I tried moves and removals with doubled order numbers, countdowns, and procedures that
were edited mid-chat. I also tried keys and double clicks in the Move menu, a window 420 wide, two
tabs, a reload, Undo, practice, storage that's full or cut short, and odd spellings of guarded
details. Bug 4 came from 150 random chats, with 1,565 moves, in which nothing else went wrong. With
8 open chats, 20 wrapped up and answers of 2,000 characters, a move took about 0.2 s.

### Bugs, worst first

Each was seen on the page. Bugs 3 and 6 need only the prepared procedures, and the others need one
to be edited while a chat is open.

**1. Removing a procedure can end an answer's guard, and it then goes into another's reply.**

- Input: open Maya with Return an item. Edit Return an item, tick Item as pointing to one customer,
  and change them all. Give Maya Report damage too, and enter 48231 and the item "Ring engraved
  SN-778899". It has a lock. Open Ben with Report damage for 51877, where that item is refused as
  Maya's. Remove Maya's Report damage, and save the item for Ben again.
- Right: it's still refused. README.md says that a removed procedure's "answers stay known and
  guarded", and SPEC.md that one customer's details never appear in another's reply.
- Seen: Maya's item loses its lock with no warning, and Ben's is saved. His next reply copies as
  "I'm sorry that the Ring engraved SN-778899 arrived like that. Could you describe the damage?" The
  same happens with an Email that was unticked when Maya's first procedure was added, and ticked for
  her second: "I've sent a link to maya@example.com, Ben."

**2. A move reopens a question that was done in another procedure.**

- Input: give Maya Return an item, with 48231, her email and kettle. Edit Report damage, add the
  choice "Store credit" to Remedy, and change them all. Add Report damage for another item, and
  enter lamp, cracked and Store credit. Move Return an item to the lamp.
- Right: Report damage's Remedy stays done. The ticket says that it must hold that "a move never
  changes what's been done in another procedure".
- Seen: it's reopened, with "“Store credit” isn't one of the choices, so choose again", and only
  Refund and Replacement are offered.
- README.md makes an exception for that, which the ticket doesn't. It makes none for moving away,
  which does it too. Have a Report damage that offers Store credit come first, then a Return an item
  that doesn't, both for the kettle. Choose Store credit, and move Report damage to a new item. The
  return's Remedy goes from done to reopened.

**3. A countdown is left on an order that has gone, where no reply can keep it.**

- Input: Maya has Return an item for 48231, Trace a parcel for a second order that's also 48231, and
  Cancel an order for 50112. Enter her address, and copy the parcel's promise. Remove Trace a
  parcel, so that the second order goes. Add it for 48231, copy its promise, and work on to "Say
  that it's coming". Wait 130 seconds.
- Right: the countdown names 48231, and the procedure's next reply there keeps it, as it does when
  the order has stayed. README.md says that with several orders each countdown names its order.
- Seen: from the removal on, it reads just "Trace a parcel", with no order. It outlasts both
  replies, and ends up as "0:10 late", with her chat marked "Promise due 0:10 ago", though she has
  had her answer.

**4. Move offers a place that already has the procedure, and choosing it does nothing.**

- Input: give Ben Trace a parcel for 51877. Edit Trace a parcel, share the question Item, and save.
  Add it for another order, 51900. Open that copy's Move, and choose "A new item of 51877".
- Right: either it moves, or it isn't offered. The ticket says that Move "doesn't offer a place that
  already has that procedure".
- Seen: it's offered, the procedure stays at 51900, and nothing says so. **Another item**, then
  "Trace a parcel · 51877", does nothing in the same way.

**5. Two procedures with the same title act on each other's countdown.**

- Input: give Ben Trace a parcel, enter 51877 and an address, and copy the promise. Rename the saved
  Trace a parcel, then rename Change an address to "Trace a parcel", and give Ben that too. Move
  this second one to a new order.
- Right: the countdown stays at 51877, with the procedure that made the promise. README.md says that
  each copy keeps only its own promise.
- Seen: it reads "Trace a parcel · Order 2". I also tried it with the saved one deleted, and no
  move. Copying the second one's Email question then ends the first one's countdown.

**6. A reply that's still right is called out of date.**

- Input: Maya has Return an item for 48231, and Trace a parcel for a second order that's also 48231.
  Enter her address, copy the parcel's promise, and move Trace a parcel to the first order.
- Right: no warning. The step is still done, and **Copy again** gives the very same text.
- Seen: "The last reply you copied is out of date. Don't paste it." If she obeys, Maya never gets a
  promise that the page counts as sent.

### For the owner to decide

I saw each of these. They break no written rule, or README.md names them, but they could hurt.

- **A reply that a move has made wrong gets no warning.** Copy "Let me ask the carrier about order
  51877", and move the procedure to 51900. The step is reopened, but the note still shows the text
  as "Copied for Ben". After a correction, it says not to paste it.
- **Asking for the new order's number ends the countdown that came along.** Move Trace a parcel to a
  new order after its promise, and copy "And what's the number of the other order?" That's the
  procedure's next reply, so the promise is kept, though the customer has had no news.
- **Part of another customer's detail gets through in an answer that isn't guarded.** With Ben's
  ORD-48213 and "27 Larch Avenue, Portland" guarded, Maya's item can be "kettle from 48213" or
  "kettle left at 27 Larch Avenue", and goes into her reply. So can "it's.ben@example.com" and
  "ben@example.com.It is new".
- **A corrected answer's old value isn't guarded.** Once Maya's 50112 is corrected, Ben can have it.
- **Saved procedures that can't be read give way to the six prepared ones, and nothing says so.**
  Chats that can't be read do get a warning.

## 2027-01-09, a second look, at 90e907f

The first review was mostly of moves, so I tried the rest, in the simulated browser and in Chromium:
waits begun by hand, corrections, promises, the editor and its drafts, and what's left in storage
after a wrap-up. I also tried false matches in the search, short windows, odd names, the palette,
keys while a menu or a dialog is open, and 600 random steps. In a chat with 20 items and 102 steps,
saving an answer took 0.13 s. I didn't try bugs 1 to 6 again, and the numbers go on from theirs.

### Bugs, worst first

Each was seen on the page. Bugs 7, 9 and 12 need only the prepared procedures.

**7. A customer who has just answered isn't up next, and is then called quiet.**

- Input: give Maya Return an item, and enter 48213, her email, kettle and Refund. Correct the order
  number to 48231, which reopens Item. Ask about that in your own words, and press **Waiting on
  Maya**. After 2:50, enter lamp in the Item step.
- Right: it's your turn, since that reopens Remedy. README.md says that a wait that you began by
  hand ends when you "reopen steps by a correction". It does end if Item wasn't reopened already.
- Seen: Remedy is reopened and ready, but the bar says "All clear. Nobody is waiting on you", and
  her clock runs on. Ten seconds after her answer, it says "Quiet for 3:00" and "Maya has gone
  quiet."

**8. Answers that the page says it has erased can stay in the browser.**

- Input: open the page on a desk that an earlier version saved. I put each of one_order_desk.json
  and unmoved_desk.json, from site/src/golden, in local storage as "desk". Wrap up every chat, press
  **Start a new shift**, and reload.
- Right: no answer is left. README.md says that a wrap-up erases the unguarded answers, and that the
  guarded ones "are erased when their guard ends". The page says so too, at both steps.
- Seen: the old desk is still in local storage, as "desk.replaced". From the first file, it has
  48231, maya@example.com, 7007 Main Street and the unguarded "Lego set 10281". It outlasts later
  chats, and nothing on the page mentions it.
- A desk that was cut short stays in the same way, as "desk.unread". No copy was left by a desk that
  this version saved, or by one from d481547 with a single return and no promise.

**9. In a short window, countdowns push the steps off the screen.**

- Input: in a window 1024 by 650, give Maya Trace a parcel for 48231 and for 50112, and Cancel an
  order for 51900. Copy each one's promise.
- Right: the open step can be read and done, as it can at 420 by 650, where the whole page scrolls.
  Those steps are how the promises get kept.
- Seen: no step shows at all. Scrolled as far as it goes, the list is a slit 38 pixels high, and the
  open step needs 134. With two countdowns, the list has 89 pixels. With three, it has 77 in a
  window 1280 by 600.

**10. A correction doesn't reopen a reworded reply that has the old answer in it.**

- Input: take Ben through Change an address, for 51877 and 4 Mill Lane. Edit its last step to "Order
  [order number] now goes to [address]." Remove the procedure from his chat, and add it again to get
  that wording. The step is still done, and **Copy again** gives "Order 51877 now goes to 4 Mill
  Lane." Correct the order number to 51900.
- Right: Confirm the address is reopened. SPEC.md says that a correction "reopens every step that
  used it", and README.md that "a step uses the blanks in its wording".
- Seen: it stays done, and only Update the address is reopened. The note does call the copied reply
  out of date, but no step asks you to send Ben the right number.

**11. A waiting draft misses a change to a shared question, and then offers to undo it.**

- Input: begin a new procedure, share Order number, Item and Damage, and leave it unsaved. In the
  same tab, edit Report damage, tick Damage as pointing to one customer, and save. Go back to the
  draft, and save that.
- Right: the draft has the tick, and saves with no question. README.md says that "a draft that's
  waiting in the same tab gets the change too". It does for Item, which two saved procedures have.
- Seen: its Damage isn't ticked. Saving asks "Change the other procedures too?", and says "Its
  answer will no longer be kept out of other chats". New choices for Damage are missed in the same
  way.

**12. Another email address, or a price, is refused as someone else's detail.**

- Input: enter mary.o'brien@example.com for Mary, and sean.o'brien@example.com for Sean. Or give
  Mary the order 1250, and Sean the Refund amount "$1,250". So too with 4899 and "48,99 €".
- Right: each is saved. README.md says that "a price or another email address isn't a match".
- Seen: "That's Mary's email, so it wasn't saved", or the same of her order number. The page does
  offer **It belongs here**.

### For the owner to decide

I saw each of these. They break no written rule, or README.md names them, but they could hurt.

- **Repeating a question leaves the wait as your delay.** Copy a question, press **Waiting on you**
  when Maya writes "sorry, what?", and press **Copy again**. Four minutes later, all four are yours,
  though the question is out. README.md says that Copy again isn't a reply, but SPEC.md says that
  waiting for the customer never counts.
- **A change of mind after the goodbye can leave all clear.** Write a procedure with a task for
  "Yes", and none for "No". Enter No, copy the goodbye, and correct it to Yes. The task opens, but
  nothing was reopened, so it's still the customer's turn. It's also still theirs if you ask a
  reopened question in your own words, and enter the same answer.
- **Mark as not done doesn't undo what a step did to a promise.** A promise that was marked by
  mistake still counts down and runs late. If the mistake was the reply after it, the countdown
  stays gone, and the Shift screen counts the promise as kept on time, though nothing was sent.
- **A reply that a correction rules out gets no warning in the note.** Copy "Order 51877 is
  canceled, and you won't be charged", and correct Packing status to Already sent. The step has to
  be taken back, but the note still shows the text as "Copied for Ben".
- **"Sure," isn't taken for small talk.** With Ben's address saved as "Sure, 27 Larch Avenue,
  Portland", Maya's can be "27 Larch Avenue, Portland, OR 97201", and goes into her reply.
- **A procedure that another tab has deleted comes back,** with no question, if you save a draft of
  it.
