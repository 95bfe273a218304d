// The colored lines beside a guide. Each procedure is a thread, with a knot at each of its steps,
// and the knots of a shared question are tied together.
import ../rules/procedure { Procedure }
import ../rules/weave { Row }

pub view Threads(procedures: [Procedure], rows: [Row], at: Size, is_done: Bool) {
  live knots = rows.get(at)?.threads else []

  <span class="threads" class.is-done={is_done} aria-hidden="true">
    for thread, procedure in procedures key thread {
      <span
        class="thread"
        data-color={procedure.color.name}
        class.from-above={has_thread(rows[..at], thread) and has_thread(rows[at..], thread)}
        class.goes-on={has_thread(rows[..at + 1], thread) and has_thread(rows[at + 1..], thread)}
        class.knot={@knots.has(thread)}
      ></span>
    }
    if @knots.min() is some(first) and @knots.max() is some(last) and first < last {
      <span class="tie" style.grid-column-start={first + 1} style.grid-column-end={last + 2}></span>
    }
  </span>
}

fn has_thread(rows: [Row], thread: Size) -> Bool { rows.any(row => row.threads.has(thread)) }
