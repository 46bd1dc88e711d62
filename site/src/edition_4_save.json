{"stet_version":2,"cabinet":[{"id":0,"record":{"outer":{"count":10,"thickness":172},"inner":{"count":7,"thickness":208}},"diet":"oak","origin":"wild"},{"id":1,"record":{"outer":{"count":9,"thickness":157},"inner":{"count":5,"thickness":150}},"diet":"oak","origin":"wild"},{"id":2,"record":{"outer":{"count":5,"thickness":200},"inner":{"count":9,"thickness":194}},"diet":"oak","origin":"wild"},{"id":3,"record":{"outer":{"count":9,"thickness":141},"inner":{"count":6,"thickness":175}},"diet":"oak","origin":"wild"}],"young":[{"id":4,"record":{"outer":{"count":9,"thickness":164},"inner":{"count":9,"thickness":188}},"diet":"fern","origin":{"bred":[0,1]}},{"id":5,"record":{"outer":{"count":10,"thickness":156},"inner":{"count":10,"thickness":232}},"diet":"fern","origin":{"bred":[0,1]}},{"id":6,"record":{"outer":{"count":10,"thickness":200},"inner":{"count":10,"thickness":200}},"diet":"fern","origin":{"bred":[0,1]}},{"id":7,"record":{"outer":{"count":9,"thickness":170},"inner":{"count":9,"thickness":202}},"diet":"fern","origin":{"bred":[0,1]}},{"id":8,"record":{"outer":{"count":3,"thickness":140},"inner":{"count":3,"thickness":140}},"diet":"fern","origin":{"bred":[0,1]}},{"id":9,"record":{"outer":{"count":10,"thickness":172},"inner":{"count":7,"thickness":208}},"diet":"fern","origin":{"bred":[0,1]}}],"has_loupe":false,"meal":{"larvae":{"mother":0,"father":1,"records":[{"outer":{"count":9,"thickness":164},"inner":{"count":9,"thickness":188}},{"outer":{"count":10,"thickness":156},"inner":{"count":10,"thickness":232}},{"outer":{"count":10,"thickness":200},"inner":{"count":10,"thickness":200}},{"outer":{"count":9,"thickness":170},"inner":{"count":9,"thickness":202}},{"outer":{"count":3,"thickness":140},"inner":{"count":3,"thickness":140}},{"outer":{"count":10,"thickness":172},"inner":{"count":7,"thickness":208}}]},"had_loupe":false,"adult_ids":[4,5,6,7,8,9]},"album":[],"desk":[0,1,2],"spent":0,"broods":1,"next_id":10,"old_letter_count":0}
