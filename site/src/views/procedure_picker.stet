// Assigns procedures to a chat, each for an order or an item, moves them, and takes them away.
import icons { Icon }
import text_search
import widgets/combobox { MultiSelect, Option }
import widgets/menus
import ../rules/assignment { Assignment }
import ../rules/chat { Chat }
import ../rules/labels { label, labeled }
import ../rules/orders { Target }
import ../rules/procedure { Procedure }
import ../state/library
import ../state/work

fn option_for(chat: Chat, assignment: Assignment) -> Option {
  (procedure, item) = (assignment.procedure, assignment.subject.filed_under())
  Option {
    value: "{procedure.id} {item.order} {item.number}",
    label: labeled(procedure.title, chat.guide, assignment.subject),
  }
}

fn assign(chat: Chat, offer: Assignment) {
  work.note(chat.id, :assign(offer.procedure, :existing(offer.subject)))
}

pub view ProcedurePicker(chat: Chat) {
  var search = ""
  live offers = chat.guide.offers(library.procedures)
  live options = @offers.map(it => option_for(chat, it))

  fn choose(chosen: [Option]) {
    values = chosen.map(option => option.value)
    dropped = chat.guide.assignments.filter(it => not values.has(option_for(chat, it).value))
    added = @offers.filter(it => values.has(option_for(chat, it).value))
    for it in dropped { work.note(chat.id, :drop(it.procedure.id, it.subject)) }
    for it in added { assign(chat, it) }
  }

  <div class="picker">
    <div class="assigned">
      <MultiSelect
        id="procedures"
        aria-label="Add a procedure"
        placeholder="Add a procedure…"
        chosen={chat.guide.assignments.map(it => option_for(chat, it))}
        options={@options.filter(it => text_search.contains(it.label, @search))}
        on.search={@search = value}
        on.change={choose(value)}
      >
        view row(option) { <Swatch chat={chat} option={option} among={@offers}/> }
        view chip(option) {
          <Swatch chat={chat} option={option} among={chat.guide.assignments}/>
        }
        view buttons(option) {
          if chat.guide.assignments.find_where(it => option_for(chat, it) == option) is some(at) {
            <MoveMenu chat={chat} own={chat.guide.assignments[at]} id="move-{at}"/>
          }
        }
      </MultiSelect>
    </div>
    <Another chat={chat}/>
  </div>
}

view Swatch(chat: Chat, option: Option, among: [Assignment]) {
  <span
    class="swatch"
    data-color={among.first_where(it => option_for(chat, it) == option)?.procedure.color.name}
  >
    {option.label}
  </span>
}

view MoveMenu(chat: Chat, own: Assignment, id: HtmlName) {
  // Its chip is drawn afresh for the new place, and would otherwise lose the focus.
  fn move_to(target: Target) {
    work.note(chat.id, :move(own.procedure.id, own.subject, target))
    Window.focus(id)
  }

  if own.subject != :customer {
    <menus.Menu
      id={id}
      class="move"
      popup_label="Move to"
      aria-label="Move {option_for(chat, own).label}"
    >
      view label() { "Move" }
      for target in chat.guide.destinations(own) key target {
        <menus.MenuItem on.click={move_to(target)}>
          <span class="place">{place_name(chat, target)}</span>
        </menus.MenuItem>
      }
    </menus.Menu>
  }
}

fn place_name(chat: Chat, target: Target) -> Text {
  match target {
    :existing(subject) => label(chat.guide, subject) else panic("there's another place")
    :new_item(order) => if label(chat.guide, :order(order)) is some(name) {
      "A new item of {name}"
    } else {
      "A new item"
    }
    :new_order => "A new order"
  }
}

// A new order or item is made by adding its first procedure.
view Another(chat: Chat) {
  live for_orders = library.procedures.filter(it => chat.guide.adopted(it).scope() != :customer)
  live for_items = library.procedures.filter(it => chat.guide.adopted(it).scope() == :item)

  <div class="row another">
    <menus.Menu class="ghost small" disabled={@for_orders.is_empty()}>
      view label() { <Icon name={icons.plus}/> "Another order" }
      for procedure in @for_orders {
        <Choice chat={chat} procedure={procedure} target={:new_order} label={procedure.title}/>
      }
    </menus.Menu>
    <menus.Menu class="ghost small" disabled={@for_items.is_empty()}>
      view label() { <Icon name={icons.plus}/> "Another item" }
      for order in chat.guide.orders.ids() {
        for procedure in @for_items {
          text = labeled(procedure.title, chat.guide, :order(order))
          <Choice chat={chat} procedure={procedure} target={:new_item(order)} label={text}/>
        }
      }
    </menus.Menu>
  </div>
}

view Choice(chat: Chat, procedure: Procedure, target: Target, label: Str) {
  <menus.MenuItem on.click={work.note(chat.id, :assign(procedure, target))}>
    <span class="swatch" data-color={procedure.color.name}>{label}</span>
  </menus.MenuItem>
}

// A chat that has no procedures yet offers them all, each one click away.
pub view ProcedureTiles(chat: Chat) {
  <div class="tiles">
    for offer in chat.guide.offers(library.procedures) key (offer.procedure.id, offer.subject) {
      <button on.click={assign(chat, offer)}>
        <span class="swatch" data-color={offer.procedure.color.name}>
          {option_for(chat, offer).label}
        </span>
      </button>
    }
  </div>
}
