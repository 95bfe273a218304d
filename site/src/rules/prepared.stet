// The procedures that the page comes with, written for an online store.
import ./procedure { Color, Condition, Minutes, Procedure, Step }
import ./subject { usual_scope }
import ./wording { detail_named }

fn ask(title: Str, wording: Str, choices: List<Text> = [], is_ticked: Bool = false) -> Step {
  scope = usual_scope(detail_named(title))
  Step { id: 0, kind: :ask, title, wording, choices, is_ticked, scope }
}

fn look_up(title: Str, wording: Str, choices: List<Text> = [], is_ticked: Bool = false) -> Step {
  Step { ..ask(title, wording, choices: choices, is_ticked: is_ticked), kind: :look_up }
}

fn task(title: Str, wording: Str) -> Step { Step { id: 0, kind: :task, title, wording } }

fn say(title: Str, wording: Str) -> Step { Step { id: 0, kind: :say, title, wording } }

fn promise(title: Str, minutes: Minutes, wording: Str) -> Step {
  Step { id: 0, kind: :promise, title, wording, minutes }
}

fn only_if(detail: Str, choice: Str, steps: [Step]) -> List<Step> {
  steps.map(step => Step { ..step, only_if: Condition { detail, choice } })
}

fn numbered(id: Int, title: Str, color: Color, steps: [Step]) -> Procedure {
  Procedure {
    id,
    title,
    color,
    steps: List.filled_by(steps.size, at => Step { ..steps[at], id: at + 1 }),
  }
}

pub const other_order = "And what's the number of the other order?"
pub const other_item = "And which other item on order [order number]?"

const order = Step {
  ..ask("Order number", "I can help with that. Could you give me your order number?"),
  second_wording: other_order,
  is_ticked: true,
}

const email = ask("Email", "Thanks. And which email address did you order with?", is_ticked: true)

const item = Step {
  ..ask("Item", "I have order [order number] open. Which item is this about?"),
  second_wording: other_item,
}

const address =
  ask("Address", "What's the full address that we should be delivering to?", is_ticked: true)

const remedy = ask("Remedy", "Would you like a refund for the [item], or a replacement?", choices: [
  "Refund", "Replacement",
])

const amount =
  look_up("Refund amount", "Find what was paid for the [item] on order [order number].")

const return_start: List<Step> = [
  order,
  email,
  item,
  remedy,
  task(
    "Email a return label",
    "Make a return label for the [item] on order [order number], and send it to [email].",
  ),
]

const return_refund = only_if("remedy", "Refund", [
  amount,
  say(
    "Explain the refund",
    "Your return label is on its way to [email]. Once the [item] reaches us, we'll refund [refund amount] within five working days.",
  ),
])

const return_exchange = only_if("remedy", "Replacement", [
  say(
    "Explain the exchange",
    "Your return label is on its way to [email]. We'll send a new [item] as soon as the carrier scans it.",
  ),
])

const address_steps: List<Step> = [
  order,
  email,
  address,
  task(
    "Update the address",
    "Set the address to [address], on order [order number] and on the account for [email].",
  ),
  say("Confirm the address", "That's changed, [name]. From now on, we'll deliver to [address]."),
]

const parcel_start: List<Step> = [
  order,
  address,
  promise(
    "Promise to check back",
    2,
    "Let me ask the carrier about order [order number]. I'll check back with you in [wait].",
  ),
  look_up(
    "Tracking number",
    "Open order [order number], and copy its tracking number.",
    is_ticked: true,
  ),
  look_up("Parcel status", "Ask the carrier where parcel [tracking number] is.", choices: [
    "On its way", "Lost",
  ]),
]

const parcel_coming = only_if("parcel status", "On its way", [
  say(
    "Say that it's coming",
    "Good news, [name]: your parcel is on its way. You can follow it with the number [tracking number].",
  ),
])

const parcel_lost = only_if("parcel status", "Lost", [
  task(
    "Send it again",
    "File a claim for parcel [tracking number], and send its contents again to [address].",
  ),
  say(
    "Say that it's replaced",
    "I'm sorry, [name]. The carrier has lost parcel [tracking number], so I've sent a new one to [address] at no charge.",
  ),
])

const damage_start: List<Step> = [
  order,
  item,
  ask("Damage", "I'm sorry that the [item] arrived like that. Could you describe the damage?"),
  remedy,
]

const damage_refund = only_if("remedy", "Refund", [
  amount,
  task("Pay the refund", "Refund [refund amount] on order [order number], noting: [damage]."),
  say(
    "Confirm the refund",
    "I've refunded [refund amount] for the [item]. It should reach you within five working days.",
  ),
])

const damage_exchange = only_if("remedy", "Replacement", [
  task("Send a replacement", "Send a new [item] for order [order number], noting: [damage]."),
  say("Confirm the replacement", "A new [item] will leave our warehouse today, [name]."),
])

const cancel_start: List<Step> = [
  order,
  email,
  promise(
    "Promise to check back",
    1,
    "I'll see whether the warehouse can still stop it, and be back in [wait].",
  ),
  look_up("Packing status", "Check whether order [order number] has left the warehouse.", choices: [
    "Not yet sent", "Already sent",
  ]),
]

const cancel_in_time = only_if("packing status", "Not yet sent", [
  task("Cancel the order", "Cancel order [order number], and release the payment."),
  say(
    "Confirm it's canceled",
    "Order [order number] is canceled, and you won't be charged. I've sent a confirmation to [email].",
  ),
])

const cancel_too_late = only_if("packing status", "Already sent", [
  say(
    "Say that it has left",
    "I'm sorry, [name], order [order number] has just left us. Refuse it at the door, and we'll refund it in full.",
  ),
])

const sign_in_steps: List<Step> = [
  email,
  task(
    "Send a reset link",
    "Unlock the account for [email], and send a link to reset its password.",
  ),
  say(
    "Explain the link",
    "I've sent a link to [email], [name]. It works for an hour, and may land in your spam folder.",
  ),
]

pub const returns =
  numbered(1, "Return an item", :blue, return_start + return_refund + return_exchange)

pub const new_address = numbered(2, "Change an address", :green, address_steps)
pub const parcel = numbered(3, "Trace a parcel", :pink, parcel_start + parcel_coming + parcel_lost)

pub const damage =
  numbered(4, "Report damage", :gold, damage_start + damage_refund + damage_exchange)

pub const cancel =
  numbered(5, "Cancel an order", :violet, cancel_start + cancel_in_time + cancel_too_late)

pub const sign_in = numbered(6, "Reset a password", :teal, sign_in_steps)

pub const all: List<Procedure> = [returns, new_address, parcel, damage, cancel, sign_in]

// These replies belong to no procedure.
pub const greeting = "Hi [name], thanks for getting in touch. What can I do for you today?"
pub const hold = "Let me look into that, [name]. I'll check back with you in [wait]."

pub const more_time =
  "I haven't forgotten you, [name]. I'm still on it, and will be back in [wait]."

pub const nudge = "Are you still there, [name]? Take your time, I'm here when you're ready."
pub const farewell = "That's everything done, [name]. Is there anything else I can help with?"
