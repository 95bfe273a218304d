// A guide as the agent sees it: each row, how far it has got, and whether it can be done now.
import ./guide { Guide, Stage }
import ./weave { Row }

pub data Entry { row: Row, stage: Stage, is_ready: Bool }

// A step waits only for its own procedures, so one can go on while another waits for an answer.
pub fn plan(guide: Guide) -> List<Entry> {
  claim result.map(entry => entry.row) == guide.rows()
  claim every entry in result { entry.stage == guide.stage(entry.row) }

  rows = guide.rows()
  List.filled_by(rows.size, at => Entry {
    row: rows[at],
    stage: guide.stage(rows[at]),
    is_ready: can_start(guide, rows[at], rows[..at]),
  })
}

fn can_start(guide: Guide, row: Row, before: [Row]) -> Bool {
  row.step.uses().all(detail => guide.answers.has(detail))
    and before.all(other => not other.shares_thread(row) or guide.stage(other) == :done)
}

// Whether there's something for the agent to do here, right now.
pub fn Entry.is_actionable(self) -> Bool {
  @stage == :obsolete or (@is_ready and @stage is :to_do | :reopened)
}

pub fn Entry.is_open_again(self) -> Bool { @stage is :reopened | :obsolete }
