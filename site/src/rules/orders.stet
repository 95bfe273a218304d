// A chat's orders, and the items of each.
import json { Json }
import ./subject { Item, Subject, first_item }

// What a procedure is added for.
pub type Target = existing(Subject) | new_order | new_item(order: Int)

// An order is there for as long as it has an item, which may be one that nothing is for yet.
pub type Orders { pub readonly items: List<Item> = [first_item], next_id: Int = 2 }
  claim not @items.is_empty() and @next_id > 1
  // Ids are never used twice, so a new order or item can't inherit what was done for another.
  claim every item in @items { item.order < @next_id and item.number < @next_id }

pub Orders is Json

pub fn Orders.new() -> Orders { Orders {} }

// The oldest comes first.
pub fn Orders.ids(self) -> List<Int> {
  Set.of(@items.map(item => item.order)).map(id => id).sorted()
}

pub fn Orders.items_of(self, order: Int) -> List<Item> {
  @items.filter(item => item.order == order)
}

pub fn Orders.has(self, subject: Subject) -> Bool { @items.any(it => subject.covers(:item(it))) }

// Whether the chat has an earlier order, or the item's order has an earlier item.
pub fn Orders.is_later(self, subject: Subject) -> Bool {
  match subject {
    :customer => false
    :order(order) => @items.any(it => it.order < order)
    :item(item) => @items.any(it => it.order == item.order and it.number < item.number)
  }
}

// An item of the target, which is added if it's new. There's none if the target has gone.
pub fn Orders.item_for(edit self, target: Target) -> Item? {
  claim every item in old @items { @items.has(item) }
  claim if result is some(item) {
    @items.has(item) and match target {
      :existing(subject) => subject.covers(:item(item)) and (old @items).has(item)
      :new_order => (old @items).all(other => other.order != item.order)
      :new_item(order) => item.order == order and not (old @items).has(item)
    }
  }

  item = match target {
    :existing(subject) => return @items.first_where(it => subject.covers(:item(it)))
    :new_order => Item { order: @next_id, number: 1 }
    :new_item(order) if @items.any(it => it.order == order) => Item { order, number: @next_id }
    :new_item(_) => return none
  }

  @next_id += 1
  @items.push(item)
  item
}

// Keeps what `in_use` has. An order always keeps one item, and the chat one order.
pub fn Orders.keep_only(edit self, in_use: [Subject]) {
  claim every item in old @items {
    if in_use.has(:item(item)) { @items.has(item) }
  }

  claim every item in old @items {
    if in_use.has(:order(item.order)) { @items.any(it => it.order == item.order) }
  }

  claim every item in @items {
    (old @items).has(item)
      and (in_use.has(:item(item)) or in_use.has(:order(item.order)) or @items.size == 1)
  }

  kept = @items.filter(item => in_use.has(:item(item)) or @stands_for_its_order(item, in_use))
  prove every item in @items {
    @items.first_where(other => other.order == item.order) is some(first)
      and @items.has(first)
      and first.order == item.order
  }

  if kept.is_empty() { @items.truncate(1) } else { @items = kept }
}

fn Orders.stands_for_its_order(self, item: Item, in_use: [Subject]) -> Bool {
  in_use.has(:order(item.order))
    and @items.first_where(other => other.order == item.order) == item
    and @items.all(other => other.order != item.order or not in_use.has(:item(other)))
}
