{"desk":{"chats":[{"id":2,"guide":{"procedures":[{"id":3,"title":"Trace a parcel","color":"pink","steps":[{"id":1,"kind":"ask","title":"Order number","wording":"I can help with that. Could you give me your order number?","choices":[],"is_personal":true,"minutes":2},{"id":2,"kind":"ask","title":"Address","wording":"What's the full address that we should be delivering to?","choices":[],"is_personal":true,"minutes":2},{"id":3,"kind":"promise","title":"Promise to check back","wording":"Let me ask the carrier about order [order number]. I'll check back with you in [wait].","choices":[],"is_personal":false,"minutes":2},{"id":4,"kind":"look_up","title":"Tracking number","wording":"Open order [order number], and copy its tracking number.","choices":[],"is_personal":true,"minutes":2},{"id":5,"kind":"look_up","title":"Parcel status","wording":"Ask the carrier where parcel [tracking number] is.","choices":["On its way","Lost"],"is_personal":false,"minutes":2},{"id":6,"kind":"say","title":"Say that it's coming","wording":"Good news, [name]: your parcel is on its way. You can follow it with the number [tracking number].","choices":[],"is_personal":false,"minutes":2,"only_if":{"detail":"parcel status","choice":"On its way"}},{"id":7,"kind":"task","title":"Send it again","wording":"File a claim for parcel [tracking number], and send its contents again to [address].","choices":[],"is_personal":false,"minutes":2,"only_if":{"detail":"parcel status","choice":"Lost"}},{"id":8,"kind":"say","title":"Say that it's replaced","wording":"I'm sorry, [name]. The carrier has lost parcel [tracking number], so I've sent a new one to [address] at no charge.","choices":[],"is_personal":false,"minutes":2,"only_if":{"detail":"parcel status","choice":"Lost"}}]},{"id":101,"title":"Gift wrap","color":"orange","steps":[{"id":102,"kind":"ask","title":"Item","wording":"What shall I wrap?","choices":[],"is_personal":false,"minutes":2},{"id":103,"kind":"ask","title":"Paper","wording":"Which paper for the [item]?","choices":[],"is_personal":false,"minutes":2}]}],"answers":{"name":"Maya","order number":"48231","email":"maya@example.com","address":"7007 Main Street","item":"Lego set 10281"},"questions":{"name":{"id":0,"kind":"look_up","title":"Name","wording":"","choices":[],"is_personal":false,"minutes":2},"order number":{"id":1,"kind":"ask","title":"Order number","wording":"I can help with that. Could you give me your order number?","choices":[],"is_personal":true,"minutes":2},"email":{"id":2,"kind":"ask","title":"Email","wording":"Thanks. And which email address did you order with?","choices":[],"is_personal":true,"minutes":2},"address":{"id":3,"kind":"ask","title":"Address","wording":"What's the full address that we should be delivering to?","choices":[],"is_personal":true,"minutes":2},"item":{"id":102,"kind":"ask","title":"Item","wording":"What shall I wrap?","choices":[],"is_personal":false,"minutes":2}},"records":[[{"question":"name"},{"used":{},"is_awaiting":false}],[{"question":"order number"},{"used":{},"is_awaiting":false}],[{"question":"email"},{"used":{},"is_awaiting":false}],[{"question":"address"},{"used":{},"is_awaiting":false}],[{"step":[2,4]},{"used":{"address":"7007 Main Street","order number":"48213","email":"maya@example.com"},"is_awaiting":false}],[{"step":[3,3]},{"used":{"order number":"48213"},"is_awaiting":false}],[{"question":"item"},{"used":{},"is_awaiting":false}],[{"question":"paper"},{"used":{"item":"Lego set 10281"},"is_awaiting":true}]]},"turns":{"opened":1803891601,"past":[{"party":"agent","from":1803891601,"to":1803891602}],"party":"customer","since":1803891602},"promises":[{"topic":"Trace a parcel","made":1803891601,"due":1803891721}],"last_word":"agent","last_word_at":1803891602,"last_answer_at":1803891601,"vouched":{"answers":{"address":[1]},"replies":{"Which paper for the [item]?":"Which paper for the Lego set 10281?"}}},{"id":3,"guide":{"procedures":[],"answers":{"name":"Ben","order number":"10281"},"questions":{"name":{"id":0,"kind":"look_up","title":"Name","wording":"","choices":[],"is_personal":false,"minutes":2},"order number":{"id":1,"kind":"ask","title":"Order number","wording":"I can help with that. Could you give me your order number?","choices":[],"is_personal":true,"minutes":2}},"records":[[{"question":"name"},{"used":{},"is_awaiting":false}],[{"question":"order number"},{"used":{},"is_awaiting":false}]]},"turns":{"opened":1803891601,"past":[],"party":"agent","since":1803891601},"promises":[],"last_word":"customer","last_word_at":1803891601,"last_answer_at":1803891601,"vouched":{"answers":{},"replies":{}}}],"finished":[{"id":1,"name":"Ola","procedures":["Trace a parcel"],"agent_time":1,"customer_time":0,"promises":0,"promises_on_time":0,"repeats_saved":0}],"kept":[{"id":1,"answers":[{"chat":1,"owner":"Ola","detail":"order number","answer":"7007","matched":[]}]}],"next_id":4},"practice":{"scenes":[]}}
