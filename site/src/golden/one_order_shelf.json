{"procedures":[{"id":1,"title":"Return an item","color":"blue","steps":[{"id":1,"kind":"ask","title":"Order number","wording":"I can help with that. Could you give me your order number?","choices":[],"is_personal":true,"minutes":2},{"id":2,"kind":"ask","title":"Email","wording":"Thanks. And which email address did you order with?","choices":[],"is_personal":true,"minutes":2},{"id":3,"kind":"ask","title":"Item","wording":"I have order [order number] open. Which item is this about?","choices":[],"is_personal":false,"minutes":2},{"id":4,"kind":"ask","title":"Remedy","wording":"Would you like a refund for the [item], or a replacement?","choices":["Refund","Replacement"],"is_personal":false,"minutes":2},{"id":5,"kind":"task","title":"Email a return label","wording":"Make a return label for the [item] on order [order number], and send it to [email].","choices":[],"is_personal":false,"minutes":2},{"id":6,"kind":"look_up","title":"Refund amount","wording":"Find what was paid for the [item] on order [order number].","choices":[],"is_personal":false,"minutes":2,"only_if":{"detail":"remedy","choice":"Refund"}},{"id":7,"kind":"say","title":"Explain the refund","wording":"Your return label is on its way to [email]. Once the [item] reaches us, we'll refund [refund amount] within five working days.","choices":[],"is_personal":false,"minutes":2,"only_if":{"detail":"remedy","choice":"Refund"}},{"id":8,"kind":"say","title":"Explain the exchange","wording":"Your return label is on its way to [email]. We'll send a new [item] as soon as the carrier scans it.","choices":[],"is_personal":false,"minutes":2,"only_if":{"detail":"remedy","choice":"Replacement"}}]},{"id":2,"title":"Change an address","color":"green","steps":[{"id":1,"kind":"ask","title":"Order number","wording":"I can help with that. Could you give me your order number?","choices":[],"is_personal":true,"minutes":2},{"id":2,"kind":"ask","title":"Email","wording":"Thanks. And which email address did you order with?","choices":[],"is_personal":true,"minutes":2},{"id":3,"kind":"ask","title":"Address","wording":"What's the full address that we should be delivering to?","choices":[],"is_personal":true,"minutes":2},{"id":4,"kind":"task","title":"Update the address","wording":"Set the address to [address], on order [order number] and on the account for [email].","choices":[],"is_personal":false,"minutes":2},{"id":5,"kind":"say","title":"Confirm the address","wording":"That's changed, [name]. From now on, we'll deliver to [address].","choices":[],"is_personal":false,"minutes":2}]},{"id":3,"title":"Trace a parcel","color":"pink","steps":[{"id":1,"kind":"ask","title":"Order number","wording":"I can help with that. Could you give me your order number?","choices":[],"is_personal":true,"minutes":2},{"id":2,"kind":"ask","title":"Address","wording":"What's the full address that we should be delivering to?","choices":[],"is_personal":true,"minutes":2},{"id":3,"kind":"promise","title":"Promise to check back","wording":"Let me ask the carrier about order [order number]. I'll check back with you in [wait].","choices":[],"is_personal":false,"minutes":2},{"id":4,"kind":"look_up","title":"Tracking number","wording":"Open order [order number], and copy its tracking number.","choices":[],"is_personal":true,"minutes":2},{"id":5,"kind":"look_up","title":"Parcel status","wording":"Ask the carrier where parcel [tracking number] is.","choices":["On its way","Lost"],"is_personal":false,"minutes":2},{"id":6,"kind":"say","title":"Say that it's coming","wording":"Good news, [name]: your parcel is on its way. You can follow it with the number [tracking number].","choices":[],"is_personal":false,"minutes":2,"only_if":{"detail":"parcel status","choice":"On its way"}},{"id":7,"kind":"task","title":"Send it again","wording":"File a claim for parcel [tracking number], and send its contents again to [address].","choices":[],"is_personal":false,"minutes":2,"only_if":{"detail":"parcel status","choice":"Lost"}},{"id":8,"kind":"say","title":"Say that it's replaced","wording":"I'm sorry, [name]. The carrier has lost parcel [tracking number], so I've sent a new one to [address] at no charge.","choices":[],"is_personal":false,"minutes":2,"only_if":{"detail":"parcel status","choice":"Lost"}}]},{"id":4,"title":"Report damage","color":"gold","steps":[{"id":1,"kind":"ask","title":"Order number","wording":"I can help with that. Could you give me your order number?","choices":[],"is_personal":true,"minutes":2},{"id":2,"kind":"ask","title":"Item","wording":"I have order [order number] open. Which item is this about?","choices":[],"is_personal":false,"minutes":2},{"id":3,"kind":"ask","title":"Damage","wording":"I'm sorry that the [item] arrived like that. Could you describe the damage?","choices":[],"is_personal":false,"minutes":2},{"id":4,"kind":"ask","title":"Remedy","wording":"Would you like a refund for the [item], or a replacement?","choices":["Refund","Replacement"],"is_personal":false,"minutes":2},{"id":5,"kind":"look_up","title":"Refund amount","wording":"Find what was paid for the [item] on order [order number].","choices":[],"is_personal":false,"minutes":2,"only_if":{"detail":"remedy","choice":"Refund"}},{"id":6,"kind":"task","title":"Pay the refund","wording":"Refund [refund amount] on order [order number], noting: [damage].","choices":[],"is_personal":false,"minutes":2,"only_if":{"detail":"remedy","choice":"Refund"}},{"id":7,"kind":"say","title":"Confirm the refund","wording":"I've refunded [refund amount] for the [item]. It should reach you within five working days.","choices":[],"is_personal":false,"minutes":2,"only_if":{"detail":"remedy","choice":"Refund"}},{"id":8,"kind":"task","title":"Send a replacement","wording":"Send a new [item] for order [order number], noting: [damage].","choices":[],"is_personal":false,"minutes":2,"only_if":{"detail":"remedy","choice":"Replacement"}},{"id":9,"kind":"say","title":"Confirm the replacement","wording":"A new [item] will leave our warehouse today, [name].","choices":[],"is_personal":false,"minutes":2,"only_if":{"detail":"remedy","choice":"Replacement"}}]},{"id":5,"title":"Cancel an order","color":"violet","steps":[{"id":1,"kind":"ask","title":"Order number","wording":"I can help with that. Could you give me your order number?","choices":[],"is_personal":true,"minutes":2},{"id":2,"kind":"ask","title":"Email","wording":"Thanks. And which email address did you order with?","choices":[],"is_personal":true,"minutes":2},{"id":3,"kind":"promise","title":"Promise to check back","wording":"I'll see whether the warehouse can still stop it, and be back in [wait].","choices":[],"is_personal":false,"minutes":1},{"id":4,"kind":"look_up","title":"Packing status","wording":"Check whether order [order number] has left the warehouse.","choices":["Not yet sent","Already sent"],"is_personal":false,"minutes":2},{"id":5,"kind":"task","title":"Cancel the order","wording":"Cancel order [order number], and release the payment.","choices":[],"is_personal":false,"minutes":2,"only_if":{"detail":"packing status","choice":"Not yet sent"}},{"id":6,"kind":"say","title":"Confirm it's canceled","wording":"Order [order number] is canceled, and you won't be charged. I've sent a confirmation to [email].","choices":[],"is_personal":false,"minutes":2,"only_if":{"detail":"packing status","choice":"Not yet sent"}},{"id":7,"kind":"say","title":"Say that it has left","wording":"I'm sorry, [name], order [order number] has just left us. Refuse it at the door, and we'll refund it in full.","choices":[],"is_personal":false,"minutes":2,"only_if":{"detail":"packing status","choice":"Already sent"}}]},{"id":6,"title":"Reset a password","color":"teal","steps":[{"id":1,"kind":"ask","title":"Email","wording":"Thanks. And which email address did you order with?","choices":[],"is_personal":true,"minutes":2},{"id":2,"kind":"task","title":"Send a reset link","wording":"Unlock the account for [email], and send a link to reset its password.","choices":[],"is_personal":false,"minutes":2},{"id":3,"kind":"say","title":"Explain the link","wording":"I've sent a link to [email], [name]. It works for an hour, and may land in your spam folder.","choices":[],"is_personal":false,"minutes":2}]},{"id":101,"title":"Gift wrap","color":"orange","steps":[{"id":102,"kind":"ask","title":"Item","wording":"What shall I wrap?","choices":[],"is_personal":false,"minutes":2},{"id":103,"kind":"ask","title":"Paper","wording":"Which paper for the [item]?","choices":[],"is_personal":false,"minutes":2}]}],"next_id":103}
