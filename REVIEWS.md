# Reviews

## 2027-01-09, at 4503090

I read the rules, the state and the views, and drove the page in the simulated browser and in
Chromium. I tried moves and removals with doubled order numbers, countdowns, and procedures that
were edited mid-chat. I also tried keys and double clicks in the Move menu, a window 420 wide, two
tabs, a reload, Undo, practice, storage that's full or cut short, and odd spellings of guarded
details. Bug 4 came from 150 random chats, with 1,565 moves, in which nothing else went wrong. With
8 open chats, 20 wrapped up and answers of 2,000 characters, a move took about 0.2 s.

### Bugs, worst first

Each was seen on the page. Bugs 3 and 6 need only the prepared procedures, and the others need one
to be edited while a chat is open.

**1. Removing a procedure can end an answer's guard, and it then goes into another's reply.**

- Input: open Maya with Return an item. Edit Return an item, tick Item as pointing to one customer,
  and change them all. Give Maya Report damage too, and enter 48231 and the item "Ring engraved
  SN-778899". It has a lock. Open Ben with Report damage for 51877, where that item is refused as
  Maya's. Remove Maya's Report damage, and save the item for Ben again.
- Right: it's still refused. README.md says that a removed procedure's "answers stay known and
  guarded", and SPEC.md that one customer's details never appear in another's reply.
- Seen: Maya's item loses its lock with no warning, and Ben's is saved. His next reply copies as
  "I'm sorry that the Ring engraved SN-778899 arrived like that. Could you describe the damage?" The
  same happens with an Email that was unticked when Maya's first procedure was added, and ticked for
  her second: "I've sent a link to maya@example.com, Ben."

**2. A move reopens a question that was done in another procedure.**

- Input: give Maya Return an item, with 48231, her email and kettle. Edit Report damage, add the
  choice "Store credit" to Remedy, and change them all. Add Report damage for another item, and
  enter lamp, cracked and Store credit. Move Return an item to the lamp.
- Right: Report damage's Remedy stays done. The ticket says that it must hold that "a move never
  changes what's been done in another procedure".
- Seen: it's reopened, with "“Store credit” isn't one of the choices, so choose again", and only
  Refund and Replacement are offered.
- README.md makes an exception for that, which the ticket doesn't. It makes none for moving away,
  which does it too. Have a Report damage that offers Store credit come first, then a Return an item
  that doesn't, both for the kettle. Choose Store credit, and move Report damage to a new item. The
  return's Remedy goes from done to reopened.

**3. A countdown is left on an order that has gone, where no reply can keep it.**

- Input: Maya has Return an item for 48231, Trace a parcel for a second order that's also 48231, and
  Cancel an order for 50112. Enter her address, and copy the parcel's promise. Remove Trace a
  parcel, so that the second order goes. Add it for 48231, copy its promise, and work on to "Say
  that it's coming". Wait 130 seconds.
- Right: the countdown names 48231, and the procedure's next reply there keeps it, as it does when
  the order has stayed. README.md says that with several orders each countdown names its order.
- Seen: from the removal on, it reads just "Trace a parcel", with no order. It outlasts both
  replies, and ends up as "0:10 late", with her chat marked "Promise due 0:10 ago", though she has
  had her answer.

**4. Move offers a place that already has the procedure, and choosing it does nothing.**

- Input: give Ben Trace a parcel for 51877. Edit Trace a parcel, share the question Item, and save.
  Add it for another order, 51900. Open that copy's Move, and choose "A new item of 51877".
- Right: either it moves, or it isn't offered. The ticket says that Move "doesn't offer a place that
  already has that procedure".
- Seen: it's offered, the procedure stays at 51900, and nothing says so. **Another item**, then
  "Trace a parcel · 51877", does nothing in the same way.

**5. Two procedures with the same title act on each other's countdown.**

- Input: give Ben Trace a parcel, enter 51877 and an address, and copy the promise. Rename the saved
  Trace a parcel, then rename Change an address to "Trace a parcel", and give Ben that too. Move
  this second one to a new order.
- Right: the countdown stays at 51877, with the procedure that made the promise. README.md says that
  each copy keeps only its own promise.
- Seen: it reads "Trace a parcel · Order 2". I also tried it with the saved one deleted, and no
  move. Copying the second one's Email question then ends the first one's countdown.

**6. A reply that's still right is called out of date.**

- Input: Maya has Return an item for 48231, and Trace a parcel for a second order that's also 48231.
  Enter her address, copy the parcel's promise, and move Trace a parcel to the first order.
- Right: no warning. The step is still done, and **Copy again** gives the very same text.
- Seen: "The last reply you copied is out of date. Don't paste it." If she obeys, Maya never gets a
  promise that the page counts as sent.

### For the owner to decide

I saw each of these. They break no written rule, or README.md names them, but they could hurt.

- **A reply that a move has made wrong gets no warning.** Copy "Let me ask the carrier about order
  51877", and move the procedure to 51900. The step is reopened, but the note still shows the text
  as "Copied for Ben". After a correction, it says not to paste it.
- **Asking for the new order's number ends the countdown that came along.** Move Trace a parcel to a
  new order after its promise, and copy "And what's the number of the other order?" That's the
  procedure's next reply, so the promise is kept, though the customer has had no news.
- **Part of another customer's detail gets through in an answer that isn't guarded.** With Ben's
  ORD-48213 and "27 Larch Avenue, Portland" guarded, Maya's item can be "kettle from 48213" or
  "kettle left at 27 Larch Avenue", and goes into her reply. So can "it's.ben@example.com" and
  "ben@example.com.It is new".
- **A corrected answer's old value isn't guarded.** Once Maya's 50112 is corrected, Ben can have it.
- **Saved procedures that can't be read give way to the six prepared ones, and nothing says so.**
  Chats that can't be read do get a warning.
