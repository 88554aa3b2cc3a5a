{"title":"Club Cup","past":[{"number":0,"players":[{"name":"Cat Coe","is_left_handed":false},{"name":"Dee Day","is_left_handed":false},{"name":"Eve Elm","is_left_handed":false},{"name":"Gil Gow","is_left_handed":false},{"name":"Joy Jay","is_left_handed":false}],"schedule":{"conditions":{"courts":[{"name":"Near","kind":"nearby","hours":{"from":480,"until":1080}}],"draw":{"entrants":[{"name":"Cat Coe","line":0},{"name":"Dee Day","line":1}]},"matches":[],"closures":[]},"sessions":[{"slot":{"court":"Near","span":{"from":480,"until":540}},"first":"Cat Coe","second":"Joy Jay","origin":{"picked":["Cat Coe","practice",1]},"is_pinned":false}],"now":1440,"washouts":{}},"morning_draw":{"entrants":[{"name":"Cat Coe","line":0},{"name":"Dee Day","line":1}]},"opening_credit":{},"wishes":{"Cat Coe":{"hours":{"from":1320,"until":1380},"partner":"Dee Day","wants_match_court":false,"wants_left_hander":false,"is_resting":false},"Joy Jay":{"wants_match_court":false,"wants_left_hander":false,"is_resting":false}}}],"today":{"number":1,"players":[{"name":"Cat Coe","is_left_handed":false},{"name":"Dee Day","is_left_handed":false},{"name":"Eve Elm","is_left_handed":false},{"name":"Gil Gow","is_left_handed":false},{"name":"Joy Jay","is_left_handed":false}],"schedule":{"conditions":{"courts":[{"name":"Near","kind":"nearby","hours":{"from":480,"until":1080}}],"draw":{"entrants":[{"name":"Cat Coe","line":0},{"name":"Dee Day","line":1}]},"matches":[],"closures":[]},"sessions":[{"slot":{"court":"Near","span":{"from":480,"until":540}},"first":"Cat Coe","second":"Joy Jay","origin":{"picked":["Cat Coe","practice",1]},"is_pinned":false},{"slot":{"court":"Near","span":{"from":540,"until":600}},"first":"Gil Gow","second":"Eve Elm","origin":{"picked":["Gil Gow","practice",2]},"is_pinned":false}],"now":510,"washouts":{}},"morning_draw":{"entrants":[{"name":"Cat Coe","line":0},{"name":"Dee Day","line":1}]},"opening_credit":{"Cat Coe":3,"Dee Day":0,"Eve Elm":0,"Gil Gow":0,"Joy Jay":0},"wishes":{"Cat Coe":{"hours":{"from":1320,"until":1380},"partner":"Dee Day","wants_match_court":false,"wants_left_hander":false,"is_resting":false},"Joy Jay":{"partner":"Cat Coe","wants_match_court":false,"wants_left_hander":false,"is_resting":false},"Eve Elm":{"hours":{"from":1320,"until":1380},"wants_match_court":false,"wants_left_hander":false,"is_resting":false},"Gil Gow":{"wants_match_court":false,"wants_left_hander":false,"is_resting":false}}},"is_invented":false}
