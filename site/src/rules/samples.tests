// Two small procedures that share a question, for the tests of the rules.
import ./procedure { Condition, Procedure, Step }

pub const order = Step {
  id: 1,
  kind: :ask,
  title: "Order",
  wording: "Which order?",
  is_ticked: true,
}

pub const remedy = Step {
  id: 2,
  kind: :ask,
  title: "Remedy",
  wording: "Refund or exchange, [name]?",
  choices: ["Refund", "Exchange"],
}

pub const tracking = Step { id: 3, kind: :look_up, title: "Tracking", wording: "Open [order]." }

pub const returns = Procedure {
  id: 1,
  title: "Return",
  color: :blue,
  steps: [
    order,
    remedy,
    Step {
      id: 3,
      kind: :task,
      title: "Pay back",
      wording: "Refund [order].",
      only_if: Condition { detail: "remedy", choice: "Refund" },
    },
    Step { id: 4, kind: :say, title: "Thank", wording: "Thanks, [name]." },
  ],
}

pub const parcel = Procedure {
  id: 2,
  title: "Parcel",
  color: :green,
  steps: [
    order,
    Step { id: 2, kind: :promise, title: "Hold", wording: "Back in [wait].", minutes: 2 },
    tracking,
    Step { id: 4, kind: :say, title: "Report", wording: "Order [order] is parcel [tracking]." },
  ],
}
