// The made-up customers of a practice shift.
import ./prepared
import ./procedure { Procedure }
import ./wording { Detail }

pub data Customer {
  name: Text,
  opener: Text,
  // How far the chat has got when the shift begins.
  seconds_ago: Int,
  procedures: List<Procedure>,
  steps_done: Int,
  // How many seconds they take to answer.
  pace: Int,
  facts: List<(Detail, Text)>,
  // What they say at first, and what the store then shows, until they notice their mistake.
  slips: List<(Detail, Text)> = [],
}

const maya = Customer {
  name: "Maya",
  opener: "Hi! Three things: I need to send something back, I've moved house, and half of my order never came.",
  seconds_ago: 52,
  procedures: [prepared.returns, prepared.new_address, prepared.parcel],
  steps_done: 2,
  pace: 6,
  facts: [
    ("order number", "48231"),
    ("email", "maya.okafor@example.com"),
    ("item", "linen jacket"),
    ("remedy", "Refund"),
    ("refund amount", "$89.00"),
    ("address", "27 Larch Avenue, Portland"),
    ("tracking number", "TR-660-2914"),
    ("parcel status", "Lost"),
  ],
  slips: [("order number", "48213"), ("tracking number", "TR-118-7450")],
}

const ben = Customer {
  name: "Ben",
  opener: "My parcel was due on Monday and there's still no sign of it.",
  seconds_ago: 85,
  procedures: [prepared.parcel],
  steps_done: 3,
  pace: 12,
  facts: [
    ("order number", "51877"),
    ("address", "4 Mill Lane, Dover"),
    ("tracking number", "TR-305-8826"),
    ("parcel status", "On its way"),
  ],
}

const priya = Customer {
  name: "Priya",
  opener: "I just opened my order and it's in pieces :(",
  seconds_ago: 49,
  procedures: [prepared.damage],
  steps_done: 2,
  pace: 25,
  facts: [
    ("order number", "50342"),
    ("item", "blue teapot"),
    ("damage", "the spout has snapped off"),
    ("remedy", "Replacement"),
    ("refund amount", "$34.50"),
  ],
}

const tomas = Customer {
  name: "Tomás",
  opener: "I ordered the wrong thing, can you cancel it? I tried to myself, but I've forgotten my password.",
  seconds_ago: 4,
  procedures: [],
  steps_done: 0,
  pace: 9,
  facts: [
    ("order number", "52019"), ("email", "tomas.rey@example.com"),
    ("packing status", "Not yet sent"),
  ],
}

pub const all: List<Customer> = [maya, ben, priya, tomas]
