// What the page saved while a chat had just one order and one item, and how that's read today.
import json { Json }
import ./procedure { Color, Procedure, Step }
import ./subject { usual_scope }

pub data ProcedureV1 { key id: Int, title: Text, color: Color, steps: List<Step> }

pub ProcedureV1 is Json

pub fn ProcedureV1.upgraded(self) -> Procedure {
  steps = @steps.map(step => Step { ..step, scope: usual_scope(step.detail()) })
  Procedure { id: @id, title: @title, color: @color, steps }
}
