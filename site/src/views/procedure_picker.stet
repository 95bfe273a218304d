// Assigns procedures to a chat, and takes them away.
import text_search
import widgets/combobox { MultiSelect, Option }
import ../rules/chat { Chat }
import ../rules/procedure { Procedure }
import ../state/library
import ../state/work

fn option_for(procedure: Procedure) -> Option {
  Option { value: "{procedure.id}", label: procedure.title }
}

pub view ProcedurePicker(chat: Chat) {
  var search = ""
  live assigned = chat.guide.assignments.map(it => it.procedure)
  live matches = library.procedures.filter(it => text_search.contains(it.title, @search))

  fn choose(chosen: [Option]) {
    ids = chosen.filter_map(option => option.value.to_int())
    for it in chat.guide.assignments {
      if not ids.has(it.procedure.id) { work.note(chat.id, :drop(it.procedure.id, it.subject)) }
    }

    for id in ids {
      if not @assigned.any(it => it.id == id) and library.shelf.find(id) is some(procedure) {
        work.note(chat.id, :assign(procedure, :existing(:customer)))
      }
    }
  }

  <MultiSelect
    id="procedures"
    aria-label="Add a procedure"
    placeholder="Add a procedure…"
    chosen={@assigned.map(option_for)}
    options={@matches.map(option_for)}
    on.search={@search = value}
    on.change={choose(value)}
  >
    view row(option) { <Swatch option={option} among={library.procedures}/> }
    view chip(option) { <Swatch option={option} among={@assigned}/> }
  </MultiSelect>
}

view Swatch(option: Option, among: [Procedure]) {
  <span class="swatch" data-color={among.first_where(it => option_for(it) == option)?.color.name}>
    {option.label}
  </span>
}

// A chat that has no procedures yet offers them all, each one click away.
pub view ProcedureTiles(chat: Chat) {
  <div class="tiles">
    for procedure in library.procedures {
      <button on.click={work.note(chat.id, :assign(procedure, :existing(:customer)))}>
        <span class="swatch" data-color={procedure.color.name}>{procedure.title}</span>
      </button>
    }
  </div>
}
