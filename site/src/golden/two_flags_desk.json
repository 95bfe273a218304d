{"desk":{"chats":[{"id":1,"guide":{"stet_version":2,"assignments":[{"procedure":{"stet_version":2,"id":3,"title":"Trace a parcel","color":"pink","steps":[{"id":1,"kind":"ask","title":"Order number","wording":"I can help with that. Could you give me your order number?","second_wording":"And what's the number of the other order?","choices":[],"is_personal":true,"scope":"order","minutes":2},{"id":2,"kind":"ask","title":"Address","wording":"What's the full address that we should be delivering to?","second_wording":"","choices":[],"is_personal":true,"scope":"customer","minutes":2},{"id":3,"kind":"promise","title":"Promise to check back","wording":"Let me ask the carrier about order [order number]. I'll check back with you in [wait].","second_wording":"","choices":[],"is_personal":false,"scope":"item","minutes":2},{"id":4,"kind":"look_up","title":"Tracking number","wording":"Open order [order number], and copy its tracking number.","second_wording":"","choices":[],"is_personal":true,"scope":"order","minutes":2},{"id":5,"kind":"look_up","title":"Parcel status","wording":"Ask the carrier where parcel [tracking number] is.","second_wording":"","choices":["On its way","Lost"],"is_personal":false,"scope":"order","minutes":2},{"id":6,"kind":"say","title":"Say that it's coming","wording":"Good news, [name]: your parcel is on its way. You can follow it with the number [tracking number].","second_wording":"","choices":[],"is_personal":false,"scope":"item","minutes":2,"only_if":{"detail":"parcel status","choice":"On its way"}},{"id":7,"kind":"task","title":"Send it again","wording":"File a claim for parcel [tracking number], and send its contents again to [address].","second_wording":"","choices":[],"is_personal":false,"scope":"item","minutes":2,"only_if":{"detail":"parcel status","choice":"Lost"}},{"id":8,"kind":"say","title":"Say that it's replaced","wording":"I'm sorry, [name]. The carrier has lost parcel [tracking number], so I've sent a new one to [address] at no charge.","second_wording":"","choices":[],"is_personal":false,"scope":"item","minutes":2,"only_if":{"detail":"parcel status","choice":"Lost"}}]},"subject":{"order":1}}],"orders":{"items":[{"order":1,"number":1}],"next_id":2},"scopes":{"order number":"order","address":"customer","tracking number":"order","parcel status":"order"},"answers":[[{"detail":"name","subject":"customer"},"Ben"],[{"detail":"order number","subject":{"order":1}},"1001"]],"questions":[[{"detail":"name","subject":"customer"},{"step":{"id":0,"kind":"look_up","title":"Name","wording":"","second_wording":"","choices":[],"is_personal":false,"scope":"customer","minutes":2},"subject":"customer"}],[{"detail":"order number","subject":{"order":1}},{"step":{"id":1,"kind":"ask","title":"Order number","wording":"I can help with that. Could you give me your order number?","second_wording":"And what's the number of the other order?","choices":[],"is_personal":true,"scope":"order","minutes":2},"subject":{"order":1}}]],"records":[[{"question":{"detail":"name","subject":"customer"}},{"used":[],"is_awaiting":false,"was_put":false}],[{"question":{"detail":"order number","subject":{"order":1}}},{"used":[],"is_awaiting":false,"was_put":false}]],"set_aside":[]},"turns":{"opened":1803891600,"past":[],"party":"agent","since":1803891600},"promises":[],"last_word":"customer","last_word_at":1803891600,"last_answer_at":1803891600,"has_fresh_answer":true,"vouched":{"stet_version":2,"answers":[],"replies":[]}},{"id":2,"guide":{"stet_version":2,"assignments":[{"procedure":{"stet_version":2,"id":2,"title":"Change an address","color":"green","steps":[{"id":1,"kind":"ask","title":"Order number","wording":"I can help with that. Could you give me your order number?","second_wording":"And what's the number of the other order?","choices":[],"is_personal":true,"scope":"order","minutes":2},{"id":2,"kind":"ask","title":"Email","wording":"Thanks. And which email address did you order with?","second_wording":"","choices":[],"is_personal":true,"scope":"customer","minutes":2},{"id":3,"kind":"ask","title":"Address","wording":"What's the full address that we should be delivering to?","second_wording":"","choices":[],"is_personal":true,"scope":"customer","minutes":2},{"id":4,"kind":"task","title":"Update the address","wording":"Set the address to [address], on order [order number] and on the account for [email].","second_wording":"","choices":[],"is_personal":false,"scope":"item","minutes":2},{"id":5,"kind":"say","title":"Confirm the address","wording":"That's changed, [name]. From now on, we'll deliver to [address].","second_wording":"","choices":[],"is_personal":false,"scope":"item","minutes":2}]},"subject":{"order":1}}],"orders":{"items":[{"order":1,"number":1}],"next_id":2},"scopes":{"order number":"order","email":"customer","address":"customer"},"answers":[[{"detail":"name","subject":"customer"},"Maya"],[{"detail":"order number","subject":{"order":1}},"48231"],[{"detail":"address","subject":"customer"},"1001 Main Street"]],"questions":[[{"detail":"name","subject":"customer"},{"step":{"id":0,"kind":"look_up","title":"Name","wording":"","second_wording":"","choices":[],"is_personal":false,"scope":"customer","minutes":2},"subject":"customer"}],[{"detail":"order number","subject":{"order":1}},{"step":{"id":1,"kind":"ask","title":"Order number","wording":"I can help with that. Could you give me your order number?","second_wording":"And what's the number of the other order?","choices":[],"is_personal":true,"scope":"order","minutes":2},"subject":{"order":1}}],[{"detail":"address","subject":"customer"},{"step":{"id":3,"kind":"ask","title":"Address","wording":"What's the full address that we should be delivering to?","second_wording":"","choices":[],"is_personal":true,"scope":"customer","minutes":2},"subject":{"order":1}}]],"records":[[{"question":{"detail":"name","subject":"customer"}},{"used":[],"is_awaiting":false,"was_put":false}],[{"question":{"detail":"order number","subject":{"order":1}}},{"used":[],"is_awaiting":false,"was_put":true}],[{"question":{"detail":"email","subject":"customer"}},{"used":[],"is_awaiting":true,"was_put":false}],[{"question":{"detail":"address","subject":"customer"}},{"used":[],"is_awaiting":false,"was_put":false}]],"set_aside":[]},"turns":{"opened":1803891600,"past":[],"party":"customer","since":1803891600},"promises":[],"last_word":"agent","last_word_at":1803891600,"last_answer_at":1803891600,"has_fresh_answer":true,"vouched":{"stet_version":2,"answers":[[{"detail":"address","subject":"customer"},[1]]],"replies":[]},"last_copied":{"key":{"question":{"detail":"email","subject":"customer"}},"step":{"id":2,"kind":"ask","title":"Email","wording":"Thanks. And which email address did you order with?","second_wording":"","choices":[],"is_personal":true,"scope":"customer","minutes":2},"subject":{"order":1},"is_left_over":false}}],"finished":[],"kept":[],"next_id":3},"practice":{"scenes":[]}}
