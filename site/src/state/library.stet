// The procedures that can be assigned, and any changes to them that aren't saved yet.
import storage
import ../rules/procedure { Procedure }
import ../rules/sharing { SharedChange, caught_up }
import ../rules/shelf { Shelf, unsaved_id }

live saved = storage.slot("procedures", Shelf())

// A customer can call the agent away at any moment, so a draft outlasts its screen, and a reload.
live drafts = storage.slot("procedure drafts", Map<Int, Procedure>(), area: :session)

// Each draft's procedure as it was saved when the draft began.
live originals = storage.slot("draft originals", Map<Int, Procedure>(), area: :session)

pub live shelf = @saved.value
pub live procedures = @shelf.procedures

pub fn has_draft(id: Int) -> Bool { @drafts.value.has(id) }

// The procedure as the editor should show it.
pub fn working_copy(id: Int) -> Procedure? {
  @drafts.value.get(id) else if id == unsaved_id { @shelf.blank() } else { @shelf.find(id) }
}

pub fn keep_draft(draft: Procedure) {
  if not has_draft(draft.id) and @shelf.find(draft.id) is some(original) {
    @originals.change(it => it[draft.id] = original)
  }

  @drafts.change(it => it[draft.id] = draft)
}

pub fn discard_draft(id: Int) {
  @drafts.change(it => it.retain((other, _) => other != id))
  @originals.change(it => it.retain((other, _) => other != id))
}

// Whether another tab has saved changes to the procedure since its draft began.
pub fn is_overtaken(id: Int) -> Bool {
  @originals.value.get(id) is some(original)
    and @shelf.find(id) is some(newest)
    and newest != original
}

// What saving would change in the other procedures. A draft with problems can't be saved at all.
pub fn shared_changes(id: Int) -> List<SharedChange> {
  draft = working_copy(id) else return []
  if @shelf.problems(draft).is_empty() { @shelf.shared_changes(draft) } else { [] }
}

// Returns false if the procedure has problems, or would change the others in some other way.
pub fn save(draft: Procedure, accepted: List<SharedChange>) -> Bool {
  if not @saved.change(it => it.save(draft, accepted: accepted)) { return false }
  discard_draft(draft.id)

  // Otherwise saving one of this tab's other drafts would offer to undo the change.
  @drafts.change(it => for _, edit other in it { other = caught_up(other, accepted) })
  @originals.change(it => for _, edit other in it { other = caught_up(other, accepted) })
  true
}

pub fn remove(id: Int) {
  @saved.change(it => it.remove(id))
  discard_draft(id)
}
