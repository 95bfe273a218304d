// The agent's own collection of procedures, which begins as the prepared ones.
import json { Json }
import ./prepared
import ./procedure { Color, Procedure, Step }
import ./review { Problem }
import ./sharing { SharedChange }
import ./subject { Scope, usual_scope }
import ./wording { Detail }

// A procedure that hasn't been saved yet has this id, and a step that hasn't has a negative one.
pub const unsaved_id = 0

// Ids are never used twice, so a chat can't take a new step for one that it has already done.
pub type Shelf { pub readonly procedures: List<Procedure>, next_id: Int }

pub Shelf is Json { is_saved = true }

pub fn Shelf.new() -> Shelf { Shelf { procedures: prepared.all, next_id: 100 } }

pub fn Shelf.find(self, id: Int) -> Procedure? { @procedures.first_where(it => it.id == id) }

pub fn Shelf.others(self, id: Int) -> List<Procedure> { @procedures.filter(it => it.id != id) }

pub fn Shelf.problems(self, draft: Procedure) -> List<Problem> {
  review.problems(draft, @others(draft.id))
}

// What saving the draft would change in the other procedures.
pub fn Shelf.shared_changes(self, draft: Procedure) -> List<SharedChange> {
  sharing.shared_changes(draft, @others(draft.id))
}

// It gets the color that's least in use.
pub fn Shelf.blank(self) -> Procedure {
  color = Color.all.min_by(color => @procedures.count(it => it.color == color)) else :blue
  Procedure { id: unsaved_id, title: "", color, steps: [] }
}

// One of each question that the procedures have, for another to share.
pub fn Shelf.questions(self) -> List<Step> {
  var found = List<Step>()
  for saved in @procedures {
    for step in saved.steps {
      if step.kind.is_question and not found.any(it => it.detail() == step.detail()) {
        found.push(step)
      }
    }
  }

  found
}

// What a new question of this name starts out as being about.
pub fn Shelf.scope_for(self, detail: Detail) -> Scope {
  @questions().first_where(it => it.detail() == detail)?.scope else usual_scope(detail)
}

// Returns false, and changes nothing, if the procedure has problems, or if what it would change in
// the others isn't what the agent has accepted.
pub fn Shelf.save(edit self, take draft: Procedure, accepted: List<SharedChange> = []) -> Bool {
  claim result
    == ((old self).problems(old draft).is_empty()
      and (old self).shared_changes(old draft) == accepted)
  claim if not result { identical(self, old self) }
  claim if sharing.all_agree(old @procedures) { sharing.all_agree(@procedures) }

  // Every other procedure keeps its wordings. A new one's id is above `next_id`.
  claim every at, other in old @procedures {
    if other.id != old draft.id and other.id <= old @next_id {
      at < @procedures.size and sharing.is_worded_as(@procedures[at], other)
    }
  }

  if not @problems(draft).is_empty() or @shared_changes(draft) != accepted { return false }
  if draft.id == unsaved_id { draft.id = @fresh_id() }
  for edit step in draft.steps {
    if step.id < 0 { step.id = @fresh_id() }
  }

  if @procedures.find_where(it => it.id == draft.id) is some(at) {
    @procedures[at] = draft
  } else {
    @procedures.push(draft)
  }

  @procedures = @procedures.map(it => sharing.following(it, draft.steps))
  true
}

fn Shelf.fresh_id(edit self) -> Int {
  @next_id += 1
  @next_id
}

pub fn Shelf.remove(edit self, id: Int) {
  claim if sharing.all_agree(old @procedures) { sharing.all_agree(@procedures) }

  @procedures.retain(it => it.id != id)
}

pub fn add_step(edit draft: Procedure, step: Step) {
  lowest = draft.steps.map(it => it.id).min() else 0
  draft.steps.push(Step { ..step, id: min(lowest, 0) - 1, only_if: none })
}
