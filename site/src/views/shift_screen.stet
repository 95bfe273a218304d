// The chats that have been wrapped up, and how the time in them was spent.
import fields
import extra/data_table
import widgets/dialog
import ../rules/summary { Summary }
import ../rules/totals { Totals }
import ../state/work
import ./layout { Layout }
import ./words { stopwatch }

data Line {
  id: Int,
  name: Text,
  procedures: Text,
  delay: Int,
  waited: Int,
  kept: Int,
  promises: Int,
}

Line is fields.Fields

fn line_for(summary: Summary) -> Line {
  Line {
    id: summary.id,
    name: if work.scenes.has(summary.id) { "{summary.name} (practice)" } else { summary.name },
    procedures: summary.procedures.join(", "),
    delay: summary.agent_time,
    waited: summary.customer_time,
    kept: summary.promises_on_time,
    promises: summary.promises,
  }
}

fn share(part: Int, whole: Int) -> Text {
  if whole == 0 { "None made" } else { "{part} of {whole}" }
}

action clear() {
  skip if running

  if await dialog.confirm(
    "Clear these figures?",
    detail: "The details of these customers are erased, and no longer guarded. Your open chats stay as they are.",
    accept: "Clear",
    is_destructive: true,
  ) {
    work.start_new_shift()
  }
}

view ShiftScreen() at "/shift" in Layout {
  <div class="page">
    <header>
      <hgroup>
        <h1>"Your shift"</h1>
        <p>"Time spent waiting for a customer is never counted as your delay."</p>
      </hgroup>
      if not work.desk.finished.is_empty() {
        <button on.click={clear()}>"Start a new shift"</button>
      }
    </header>
    if work.desk.finished.is_empty() {
      <p class="empty">"Each chat that you wrap up will be listed here."</p>
    } else {
      <Figures totals={work.shift_totals}/>
      <Finished lines={work.desk.finished.reversed().map(line_for)}/>
    }
  </div>
}

view Figures(totals: Totals) {
  <dl class="stats">
    <div><dt>"Chats wrapped up"</dt><dd>{totals.chats}</dd></div>
    <div>
      <dt>"Your delay per chat"</dt>
      <dd>{stopwatch(totals.agent_time / max(totals.chats, 1))}</dd>
    </div>
    <div>
      <dt>"Promises kept on time"</dt>
      <dd>{share(totals.promises_on_time, totals.promises)}</dd>
    </div>
    <div><dt>"Repeat questions saved"</dt><dd>{totals.repeats_saved}</dd></div>
  </dl>
}

view Finished(lines: List<Line>) {
  live columns = [
    data_table.column("name", "Customer"),
    data_table.column("procedures", "Procedures"),
    data_table.column("delay", "Your delay", numeric: true),
    data_table.column("waited", "Waiting on them", numeric: true),
    data_table.column("kept", "Promises on time", numeric: true),
  ]

  live table = data_table.table(lines, line => "{line.id}", @columns, is_paged: false)

  <data_table.Table table={@table} label="Chats that are wrapped up">
    view cell(line, field) {
      match field {
        "delay" => <span class="time agent">{stopwatch(line.delay)}</span>
        "waited" => <span class="time customer">{stopwatch(line.waited)}</span>
        "kept" => "{share(line.kept, line.promises)}"
        else => "{@table.cell_text(line, field)}"
      }
    }
  </data_table.Table>
}
