{"stet_version":2,"title":"Club Cup","past":[],"today":{"number":0,"players":[{"name":"Ada","is_left_handed":false},{"name":"Bea","is_left_handed":true},{"name":"Cat","is_left_handed":false},{"name":"Dee","is_left_handed":false},{"name":"Eve","is_left_handed":false},{"name":"Fay","is_left_handed":false},{"name":"Gil","is_left_handed":false},{"name":"Hal","is_left_handed":false},{"name":"Ivy","is_left_handed":true},{"name":"Joy","is_left_handed":false}],"schedule":{"conditions":{"courts":[{"name":"Center","kind":"match_court","hours":{"from":540,"until":600}},{"name":"Near","kind":"nearby","hours":{"from":480,"until":1080}}],"draw":{"entrants":[{"name":"Ada","line":0},{"name":"Bea","line":1},{"name":"Cat","line":2},{"name":"Dee","line":3},{"name":"Eve","line":4},{"name":"Fay","line":5},{"name":"Gil","line":6},{"name":"Hal","line":7}]},"matches":[{"first":"Cat","second":"Dee","court":"Center","start":840}],"closures":[{"court":"Center","span":{"from":600,"until":900}}]},"sessions":[{"slot":{"court":"Near","span":{"from":510,"until":540}},"first":"Cat","origin":{"picked":["Cat","warm_ups",1]},"is_pinned":false},{"slot":{"court":"Center","span":{"from":540,"until":570}},"first":"Dee","origin":{"picked":["Dee","warm_ups",2]},"is_pinned":false}],"now":600,"washouts":{},"bygones":[{"until":600,"courts":[{"name":"Center","kind":"match_court","hours":{"from":540,"until":600}},{"name":"Near","kind":"nearby","hours":{"from":480,"until":1080}}],"matches":[{"first":"Cat","second":"Dee","court":"Center","start":660}]}]},"morning_draw":{"entrants":[{"name":"Ada","line":0},{"name":"Bea","line":1},{"name":"Cat","line":2},{"name":"Dee","line":3},{"name":"Eve","line":4},{"name":"Fay","line":5},{"name":"Gil","line":6},{"name":"Hal","line":7}]},"opening_credit":{},"wishes":{},"sacrifices":{},"old_rules_until":0},"is_invented":false}
