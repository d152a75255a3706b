{"burn_number":1,"work_by_burn":[[1,{"planting":{"rows":[["bare","bare","bare","bare","bare","bare"],["bare","fern","fern","bare","bare","puff"],["bare","bare","bare","bare","bare","bare"],["bare","bare","bare","bare","bell","bare"],["bare","fern","bare","bare","bare","bell"],["bare","bare","bare","bare","puff","bare"],["bare","bare","fern","bare","bare","bare"]]},"study":{"trials":[],"patches":[{"center":"bare","ferns":0,"bells":0,"puffs":0}],"clues":0,"last_judged":{"cards":[{"change":{"from":"bare","to":"fern"},"conditions":[{"counted":"plants","counts":[0]}]},{"change":{"from":"bare","to":"fern"},"conditions":[{"counted":"ferns","counts":[2]}]},{"change":{"from":"bare","to":"bell"},"conditions":[{"counted":"ferns","counts":[3,4,5,6]}]},{"change":{"from":"puff","to":"bare"},"conditions":[{"counted":"plants","counts":[0]}]}]}},"deck":{"entries":[{"id":1,"card":{"change":{"from":"bare","to":"fern"},"conditions":[{"counted":"plants","counts":[0]}]}},{"id":2,"card":{"change":{"from":"bare","to":"fern"},"conditions":[{"counted":"ferns","counts":[2]}]}},{"id":3,"card":{"change":{"from":"bare","to":"bell"},"conditions":[{"counted":"ferns","counts":[3,4,5,6]}]}},{"id":4,"card":{"change":{"from":"puff","to":"bare"},"conditions":[{"counted":"plants","counts":[0]}]}}],"next_id":5}}]]}