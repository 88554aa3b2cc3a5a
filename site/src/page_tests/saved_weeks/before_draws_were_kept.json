{"stet_version":2,"title":"Club Cup","past":[{"number":0,"players":[{"name":"Ada Ash","is_left_handed":false},{"name":"Bea Bly","is_left_handed":true},{"name":"Cat Coe","is_left_handed":false},{"name":"Dee Day","is_left_handed":false},{"name":"Eve Elm","is_left_handed":false},{"name":"Fay Fox","is_left_handed":false},{"name":"Gil Gow","is_left_handed":false},{"name":"Hal Hay","is_left_handed":false},{"name":"Ivy Ince","is_left_handed":true},{"name":"Joy Jay","is_left_handed":false}],"schedule":{"conditions":{"courts":[{"name":"Center","kind":"match_court","hours":{"from":540,"until":600}},{"name":"Near","kind":"nearby","hours":{"from":480,"until":1080}}],"draw":{"entrants":[{"name":"Ada Ash","line":0},{"name":"Bea Bly","line":1,"lost_in":1},{"name":"Cat Coe","line":2},{"name":"Dee Day","line":3},{"name":"Eve Elm","line":4},{"name":"Fay Fox","line":5},{"name":"Gil Gow","line":6},{"name":"Hal Hay","line":7}]},"matches":[{"first":"Ada Ash","second":"Bea Bly","court":"Center","start":660}],"closures":[]},"sessions":[{"slot":{"court":"Near","span":{"from":510,"until":540}},"first":"Bea Bly","origin":{"picked":["Bea Bly","warm_ups",1]},"is_pinned":false,"second_warm_ups":[]},{"slot":{"court":"Center","span":{"from":540,"until":570}},"first":"Ada Ash","origin":{"picked":["Ada Ash","warm_ups",2]},"is_pinned":false,"second_warm_ups":[]},{"slot":{"court":"Near","span":{"from":540,"until":600}},"first":"Cat Coe","second":"Eve Elm","origin":{"picked":["Cat Coe","practice",3]},"is_pinned":false,"second_warm_ups":[]}],"now":1440,"washouts":{},"bygones":[],"second_warm_ups":[]},"morning_draw":{"entrants":[{"name":"Ada Ash","line":0},{"name":"Bea Bly","line":1},{"name":"Cat Coe","line":2},{"name":"Dee Day","line":3},{"name":"Eve Elm","line":4},{"name":"Fay Fox","line":5},{"name":"Gil Gow","line":6},{"name":"Hal Hay","line":7}]},"bygone_draws":[],"opening_credit":{},"wishes":{"Ada Ash":{"partner":"Cat Coe","wants_match_court":false,"wants_left_hander":false,"is_resting":false},"Cat Coe":{"partner":"Eve Elm","wants_match_court":false,"wants_left_hander":false,"is_resting":false},"Eve Elm":{"partner":"Cat Coe","wants_match_court":false,"wants_left_hander":false,"is_resting":false}},"sacrifices":{},"old_rules_until":0}],"today":{"number":1,"players":[{"name":"Ada Ash","is_left_handed":false},{"name":"Bea Bly","is_left_handed":true},{"name":"Cat Coe","is_left_handed":false},{"name":"Dee Day","is_left_handed":false},{"name":"Eve Elm","is_left_handed":false},{"name":"Fay Fox","is_left_handed":false},{"name":"Gil Gow","is_left_handed":false},{"name":"Hal Hay","is_left_handed":false},{"name":"Ivy Ince","is_left_handed":true},{"name":"Joy Jay","is_left_handed":false}],"schedule":{"conditions":{"courts":[{"name":"Center","kind":"match_court","hours":{"from":540,"until":600}},{"name":"Near","kind":"nearby","hours":{"from":480,"until":1080}}],"draw":{"entrants":[{"name":"Ada Ash","line":0},{"name":"Bea Bly","line":1,"lost_in":1},{"name":"Cat Coe","line":2},{"name":"Dee Day","line":3},{"name":"Eve Elm","line":4},{"name":"Fay Fox","line":5},{"name":"Gil Gow","line":6},{"name":"Hal Hay","line":7}]},"matches":[],"closures":[]},"sessions":[],"now":0,"washouts":{},"bygones":[],"second_warm_ups":[]},"morning_draw":{"entrants":[{"name":"Ada Ash","line":0},{"name":"Bea Bly","line":1,"lost_in":1},{"name":"Cat Coe","line":2},{"name":"Dee Day","line":3},{"name":"Eve Elm","line":4},{"name":"Fay Fox","line":5},{"name":"Gil Gow","line":6},{"name":"Hal Hay","line":7}]},"bygone_draws":[],"opening_credit":{"Ada Ash":4,"Bea Bly":1,"Cat Coe":0,"Dee Day":0,"Eve Elm":0,"Fay Fox":0,"Gil Gow":0,"Hal Hay":0,"Ivy Ince":0,"Joy Jay":0},"wishes":{},"sacrifices":{},"old_rules_until":0},"is_invented":false}
