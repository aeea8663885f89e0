{"title":"New over Old","brief":"She leaves Hull with nothing in the way, but she loads as she goes. Which new containers cost extra lifts, and where would you have put them?","home":"Hull","route":[{"mark":"disc","name":"Antwerp"},{"mark":"triangle","name":"Bilbao"},{"mark":"square","name":"Porto"}],"stow":{"bays":[{"rows":2,"hold_tiers":2,"deck_tiers":2,"split":0},{"rows":2,"hold_tiers":2,"deck_tiers":2,"split":0}],"boxes":[{"number":1,"port":"triangle","tonnes":27,"slot":{"bay":0,"row":0,"level":"hold","tier":0,"span":"whole"}},{"number":2,"port":"triangle","tonnes":21,"slot":{"bay":0,"row":1,"level":"hold","tier":0,"span":"fore"}},{"number":3,"port":"triangle","tonnes":19,"slot":{"bay":0,"row":1,"level":"hold","tier":0,"span":"aft"}},{"number":4,"port":"disc","tonnes":10,"slot":{"bay":0,"row":1,"level":"deck","tier":0,"span":"whole"}},{"number":5,"port":"square","tonnes":29,"slot":{"bay":1,"row":0,"level":"hold","tier":0,"span":"whole"}},{"number":6,"port":"square","tonnes":17,"slot":{"bay":1,"row":0,"level":"hold","tier":1,"span":"whole"}},{"number":7,"port":"triangle","tonnes":12,"slot":{"bay":1,"row":0,"level":"deck","tier":0,"span":"whole"}}],"later":[{"number":8,"from":"disc","port":"square","tonnes":20,"place":{"bay":0,"row":0,"level":"hold","span":"whole"},"turn":0},{"number":9,"from":"disc","port":"square","tonnes":23,"place":{"bay":1,"row":1,"level":"hold","span":"fore"},"turn":0},{"number":10,"from":"disc","port":"square","tonnes":22,"place":{"bay":1,"row":1,"level":"hold","span":"aft"},"turn":1},{"number":11,"from":"triangle","port":"square","tonnes":8,"place":{"bay":1,"row":1,"level":"deck","span":"whole"},"turn":0}]}}