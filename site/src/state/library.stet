// The procedures that can be assigned, which are saved in the browser.
import storage
import ../rules/procedure { Procedure }
import ../rules/shelf { Shelf }

live saved = storage.slot("procedures", Shelf())

pub live shelf = @saved.value
pub live procedures = @shelf.procedures

pub fn save(procedure: Procedure) -> Bool { @saved.change(it => it.save(procedure)) }

pub fn remove(id: Int) { @saved.change(it => it.remove(id)) }
