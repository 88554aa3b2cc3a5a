{"stet_version":2,"title":"Club Cup","past":[],"today":{"number":0,"players":[{"name":"Ada Ash","is_left_handed":false},{"name":"Bea Bly","is_left_handed":true},{"name":"Cat Coe","is_left_handed":false},{"name":"Dee Day","is_left_handed":false},{"name":"Eve Elm","is_left_handed":false},{"name":"Fay Fox","is_left_handed":false},{"name":"Gil Gow","is_left_handed":false},{"name":"Hal Hay","is_left_handed":false},{"name":"Ivy Ince","is_left_handed":true},{"name":"Joy Jay","is_left_handed":false}],"schedule":{"conditions":{"courts":[{"name":"Center","kind":"match_court","hours":{"from":540,"until":600}},{"name":"Near","kind":"nearby","hours":{"from":480,"until":1380}}],"draw":{"entrants":[{"name":"Ada Ash","line":0},{"name":"Bea Bly","line":1},{"name":"Cat Coe","line":2},{"name":"Ivy Ince","line":3},{"name":"Eve Elm","line":4},{"name":"Fay Fox","line":5},{"name":"Gil Gow","line":6},{"name":"Hal Hay","line":7}]},"matches":[{"first":"Ada Ash","second":"Bea Bly","court":"Center","start":960}],"closures":[]},"sessions":[{"slot":{"court":"Near","span":{"from":480,"until":540}},"first":"Bea Bly","second":"Cat Coe","origin":{"picked":["Bea Bly","warm_ups",1]},"is_pinned":false,"second_warm_ups":[]},{"slot":{"court":"Center","span":{"from":540,"until":570}},"first":"Ada Ash","origin":{"picked":["Ada Ash","warm_ups",2]},"is_pinned":false,"second_warm_ups":[]},{"slot":{"court":"Near","span":{"from":720,"until":780}},"first":"Gil Gow","origin":{"picked":["Gil Gow","practice",5]},"is_pinned":false,"second_warm_ups":[]},{"slot":{"court":"Near","span":{"from":810,"until":840}},"first":"Bea Bly","origin":{"picked":["Bea Bly","second_warm_ups",3]},"is_pinned":false,"second_warm_ups":[{"name":"Bea Bly","opponent":"Ada Ash","first_ends":540}]},{"slot":{"court":"Near","span":{"from":840,"until":870}},"first":"Ada Ash","origin":{"picked":["Ada Ash","second_warm_ups",4]},"is_pinned":false,"second_warm_ups":[{"name":"Ada Ash","opponent":"Bea Bly","first_ends":570}]}],"now":810,"washouts":{},"bygones":[{"until":600,"courts":[{"name":"Center","kind":"match_court","hours":{"from":540,"until":600}},{"name":"Near","kind":"nearby","hours":{"from":480,"until":1080}}],"matches":[{"first":"Ada Ash","second":"Bea Bly","court":"Center","start":660}]},{"until":630,"courts":[{"name":"Center","kind":"match_court","hours":{"from":540,"until":600}},{"name":"Near","kind":"nearby","hours":{"from":480,"until":1080}}],"matches":[{"first":"Ada Ash","second":"Bea Bly","court":"Center","start":960}]},{"until":780,"courts":[{"name":"Center","kind":"match_court","hours":{"from":540,"until":600}},{"name":"Near","kind":"nearby","hours":{"from":480,"until":1080}}],"matches":[{"first":"Ada Ash","second":"Bea Bly","court":"Center","start":960}]}],"outlooks":[{"from":630,"draw":{"entrants":[{"name":"Ada Ash","line":0},{"name":"Bea Bly","line":1},{"name":"Cat Coe","line":2},{"name":"Ivy Ince","line":3},{"name":"Eve Elm","line":4},{"name":"Fay Fox","line":5},{"name":"Gil Gow","line":6},{"name":"Hal Hay","line":7}]},"closures":[]},{"from":660,"draw":{"entrants":[{"name":"Ada Ash","line":0},{"name":"Bea Bly","line":1},{"name":"Cat Coe","line":2},{"name":"Ivy Ince","line":3},{"name":"Eve Elm","line":4},{"name":"Fay Fox","line":5,"lost_in":1},{"name":"Gil Gow","line":6},{"name":"Hal Hay","line":7}]},"closures":[]},{"from":780,"draw":{"entrants":[{"name":"Ada Ash","line":0},{"name":"Bea Bly","line":1},{"name":"Cat Coe","line":2},{"name":"Ivy Ince","line":3},{"name":"Eve Elm","line":4},{"name":"Fay Fox","line":5},{"name":"Gil Gow","line":6},{"name":"Hal Hay","line":7}]},"closures":[]}],"second_warm_ups":[{"name":"Ada Ash","opponent":"Bea Bly","first_ends":570},{"name":"Bea Bly","opponent":"Ada Ash","first_ends":540}]},"morning_draw":{"entrants":[{"name":"Ada Ash","line":0},{"name":"Bea Bly","line":1},{"name":"Cat Coe","line":2},{"name":"Ivy Ince","line":3},{"name":"Eve Elm","line":4},{"name":"Fay Fox","line":5},{"name":"Gil Gow","line":6},{"name":"Hal Hay","line":7}]},"bygone_draws":[{"until":630,"draw":{"entrants":[{"name":"Ada Ash","line":0},{"name":"Bea Bly","line":1},{"name":"Cat Coe","line":2},{"name":"Dee Day","line":3},{"name":"Eve Elm","line":4},{"name":"Fay Fox","line":5},{"name":"Gil Gow","line":6},{"name":"Hal Hay","line":7}]}}],"opening_credit":{},"wishes":{"Cat Coe":{"hours":{"from":1320,"until":1380},"wants_match_court":false,"wants_left_hander":false,"is_resting":false},"Gil Gow":{"hours":{"from":720,"until":780},"partner":"Eve Elm","wants_match_court":false,"wants_left_hander":false,"is_resting":false}},"sacrifices":{},"old_rules_until":0},"is_invented":false}
