{"desk":{"chats":[{"id":1,"guide":{"procedures":[{"id":6,"title":"Reset a password","color":"teal","steps":[{"id":1,"kind":"ask","title":"Email","wording":"Thanks. And which email address did you order with?","choices":[],"is_personal":true,"minutes":2},{"id":2,"kind":"task","title":"Send a reset link","wording":"Unlock the account for [email], and send a link to reset its password.","choices":[],"is_personal":false,"minutes":2},{"id":3,"kind":"say","title":"Explain the link","wording":"I've sent a link to [email], [name]. It works for an hour, and may land in your spam folder.","choices":[],"is_personal":false,"minutes":2}]}],"answers":{"name":"Ola"},"questions":{"name":{"id":0,"kind":"look_up","title":"Name","wording":"","choices":[],"is_personal":false,"minutes":2}},"records":[[{"question":"name"},{"used":{},"is_awaiting":false}],[{"question":"email"},{"used":{},"is_awaiting":true}]]},"turns":{"opened":1803891600,"past":[{"party":"agent","from":1803891600,"to":1803891605}],"party":"customer","since":1803891605},"promises":[],"last_word":"agent","last_word_at":1803891605}],"finished":[],"next_id":2},"practice":{"scenes":[]}}
