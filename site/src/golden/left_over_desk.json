{"desk":{"chats":[{"id":1,"guide":{"stet_version":2,"assignments":[{"procedure":{"stet_version":2,"id":3,"title":"Trace a parcel","color":"pink","steps":[{"id":1,"kind":"ask","title":"Order number","wording":"I can help with that. Could you give me your order number?","second_wording":"And what's the number of the other order?","choices":[],"is_personal":true,"scope":"order","minutes":2},{"id":2,"kind":"ask","title":"Address","wording":"What's the full address that we should be delivering to?","second_wording":"","choices":[],"is_personal":true,"scope":"customer","minutes":2},{"id":3,"kind":"promise","title":"Promise to check back","wording":"Let me ask the carrier about order [order number]. I'll check back with you in [wait].","second_wording":"","choices":[],"is_personal":false,"scope":"item","minutes":2},{"id":4,"kind":"look_up","title":"Tracking number","wording":"Open order [order number], and copy its tracking number.","second_wording":"","choices":[],"is_personal":true,"scope":"order","minutes":2},{"id":5,"kind":"look_up","title":"Parcel status","wording":"Ask the carrier where parcel [tracking number] is.","second_wording":"","choices":["On its way","Lost"],"is_personal":false,"scope":"order","minutes":2},{"id":6,"kind":"say","title":"Say that it's coming","wording":"Good news, [name]: your parcel is on its way. You can follow it with the number [tracking number].","second_wording":"","choices":[],"is_personal":false,"scope":"item","minutes":2,"only_if":{"detail":"parcel status","choice":"On its way"}},{"id":7,"kind":"task","title":"Send it again","wording":"File a claim for parcel [tracking number], and send its contents again to [address].","second_wording":"","choices":[],"is_personal":false,"scope":"item","minutes":2,"only_if":{"detail":"parcel status","choice":"Lost"}},{"id":8,"kind":"say","title":"Say that it's replaced","wording":"I'm sorry, [name]. The carrier has lost parcel [tracking number], so I've sent a new one to [address] at no charge.","second_wording":"","choices":[],"is_personal":false,"scope":"item","minutes":2,"only_if":{"detail":"parcel status","choice":"Lost"}}]},"subject":{"order":2}}],"orders":{"items":[{"order":1,"number":1},{"order":2,"number":1}],"next_id":3},"scopes":{"order number":"order","address":"customer","tracking number":"order","parcel status":"order"},"answers":[[{"detail":"name","subject":"customer"},"Ben"],[{"detail":"order number","subject":{"order":1}},"51877"],[{"detail":"address","subject":"customer"},"4 Mill Lane"],[{"detail":"order number","subject":{"order":2}},"51900"]],"questions":[[{"detail":"name","subject":"customer"},{"step":{"id":0,"kind":"look_up","title":"Name","wording":"","second_wording":"","choices":[],"is_personal":false,"scope":"customer","minutes":2},"subject":"customer"}],[{"detail":"order number","subject":{"order":1}},{"step":{"id":1,"kind":"ask","title":"Order number","wording":"I can help with that. Could you give me your order number?","second_wording":"And what's the number of the other order?","choices":[],"is_personal":true,"scope":"order","minutes":2},"subject":{"order":1}}],[{"detail":"address","subject":"customer"},{"step":{"id":2,"kind":"ask","title":"Address","wording":"What's the full address that we should be delivering to?","second_wording":"","choices":[],"is_personal":true,"scope":"customer","minutes":2},"subject":{"order":1}}],[{"detail":"order number","subject":{"order":2}},{"step":{"id":1,"kind":"ask","title":"Order number","wording":"And what's the number of the other order?","second_wording":"And what's the number of the other order?","choices":[],"is_personal":true,"scope":"order","minutes":2},"subject":{"order":2}}]],"records":[[{"question":{"detail":"name","subject":"customer"}},{"used":[],"is_awaiting":false,"was_put":false}],[{"question":{"detail":"order number","subject":{"order":1}}},{"used":[],"is_awaiting":false,"was_put":false}],[{"question":{"detail":"address","subject":"customer"}},{"used":[],"is_awaiting":false,"was_put":false}],[{"question":{"detail":"order number","subject":{"order":2}}},{"used":[],"is_awaiting":false,"was_put":false}],[{"step":[3,3,{"order":2,"number":1}]},{"used":[[{"detail":"order number","subject":{"order":2}},"51877"]],"is_awaiting":false,"was_put":false}]],"set_aside":[[[3,{"order":2,"number":1}],[[3,{"used":[[{"detail":"order number","subject":{"order":2}},"51900"]],"is_awaiting":false,"was_put":false}]]]]},"turns":{"opened":1803891600,"past":[],"party":"agent","since":1803891600},"promises":[{"stet_version":2,"topic":{"title":"Trace a parcel","subject":{"order":2}},"made":1803891600,"due":1803891720,"is_left_over":false},{"stet_version":2,"topic":{"title":"Trace a parcel","subject":{"order":2}},"made":1803891630,"due":1803891750,"is_left_over":true}],"last_word":"agent","last_word_at":1803891630,"last_answer_at":1803891600,"has_fresh_answer":false,"vouched":{"stet_version":2,"answers":[],"replies":[]},"last_copied":{"key":{"step":[3,3,{"order":2,"number":1}]},"step":{"id":3,"kind":"promise","title":"Promise to check back","wording":"Let me ask the carrier about order [order number]. I'll check back with you in [wait].","second_wording":"","choices":[],"is_personal":false,"scope":"item","minutes":2},"subject":{"order":2},"is_left_over":true}}],"finished":[],"kept":[],"next_id":2},"practice":{"scenes":[]}}
