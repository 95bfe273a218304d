// The procedures that can be assigned.
import ../rules/prepared
import ../rules/procedure { Procedure }

pub live procedures: List<Procedure> = prepared.all

pub fn find(id: Int) -> Procedure? { @procedures.first_where(procedure => procedure.id == id) }
