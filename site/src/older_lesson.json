{"title":"Under the Hatch","brief":"Every stack on deck is in good order, yet the crane at Rotterdam is kept busy. Unload the ship port by port, and explain why.","home":"Felixstowe","route":[{"mark":"disc","name":"Rotterdam"},{"mark":"triangle","name":"Lisbon"},{"mark":"square","name":"Genoa"},{"mark":"diamond","name":"Piraeus"}],"stow":{"bays":[{"rows":2,"hold_tiers":2,"deck_tiers":2,"split":0},{"rows":3,"hold_tiers":2,"deck_tiers":2,"split":2},{"rows":3,"hold_tiers":2,"deck_tiers":2,"split":0}],"boxes":[{"number":1,"port":"diamond","tonnes":22,"slot":{"bay":0,"row":0,"level":"hold","tier":0,"span":"fore"}},{"number":2,"port":"diamond","tonnes":21,"slot":{"bay":0,"row":0,"level":"hold","tier":0,"span":"aft"}},{"number":3,"port":"square","tonnes":18,"slot":{"bay":0,"row":0,"level":"hold","tier":1,"span":"whole"}},{"number":4,"port":"diamond","tonnes":28,"slot":{"bay":0,"row":1,"level":"hold","tier":0,"span":"whole"}},{"number":5,"port":"square","tonnes":20,"slot":{"bay":0,"row":1,"level":"hold","tier":1,"span":"whole"}},{"number":6,"port":"triangle","tonnes":14,"slot":{"bay":0,"row":0,"level":"deck","tier":0,"span":"whole"}},{"number":7,"port":"triangle","tonnes":16,"slot":{"bay":0,"row":1,"level":"deck","tier":0,"span":"whole"}},{"number":8,"port":"disc","tonnes":7,"slot":{"bay":0,"row":1,"level":"deck","tier":1,"span":"whole"}},{"number":9,"port":"square","tonnes":24,"slot":{"bay":1,"row":0,"level":"hold","tier":0,"span":"fore"}},{"number":10,"port":"square","tonnes":23,"slot":{"bay":1,"row":0,"level":"hold","tier":0,"span":"aft"}},{"number":11,"port":"disc","tonnes":19,"slot":{"bay":1,"row":0,"level":"hold","tier":1,"span":"whole"}},{"number":12,"port":"diamond","tonnes":30,"slot":{"bay":1,"row":1,"level":"hold","tier":0,"span":"whole"}},{"number":13,"port":"diamond","tonnes":29,"slot":{"bay":1,"row":2,"level":"hold","tier":0,"span":"whole"}},{"number":14,"port":"square","tonnes":22,"slot":{"bay":1,"row":2,"level":"hold","tier":1,"span":"whole"}},{"number":15,"port":"triangle","tonnes":9,"slot":{"bay":1,"row":0,"level":"deck","tier":0,"span":"fore"}},{"number":16,"port":"square","tonnes":11,"slot":{"bay":1,"row":0,"level":"deck","tier":0,"span":"aft"}},{"number":17,"port":"square","tonnes":15,"slot":{"bay":1,"row":1,"level":"deck","tier":0,"span":"whole"}},{"number":18,"port":"triangle","tonnes":8,"slot":{"bay":1,"row":1,"level":"deck","tier":1,"span":"whole"}},{"number":19,"port":"triangle","tonnes":17,"slot":{"bay":1,"row":2,"level":"deck","tier":0,"span":"whole"}},{"number":20,"port":"triangle","tonnes":27,"slot":{"bay":2,"row":0,"level":"hold","tier":0,"span":"whole"}},{"number":21,"port":"diamond","tonnes":13,"slot":{"bay":2,"row":0,"level":"hold","tier":1,"span":"whole"}},{"number":22,"port":"square","tonnes":20,"slot":{"bay":2,"row":2,"level":"hold","tier":0,"span":"fore"}},{"number":23,"port":"square","tonnes":18,"slot":{"bay":2,"row":2,"level":"hold","tier":0,"span":"aft"}},{"number":24,"port":"disc","tonnes":6,"slot":{"bay":2,"row":0,"level":"deck","tier":0,"span":"fore"}},{"number":25,"port":"disc","tonnes":10,"slot":{"bay":2,"row":0,"level":"deck","tier":0,"span":"aft"}}]}}