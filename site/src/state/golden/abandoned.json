{"ticket":{"number":2,"machine_id":2,"lot":"","operator":"Çağrı","is_practice":true,"loaded":"2027-03-01T11:05:33.000252Z"},"job":{"recipe":{"name":"Mid-blue enzyme wash","baths":[{"name":"Desize","ratio":8.0,"celsius":60,"minutes":15,"doses":[{"product":"Amylase","rate":1.00,"basis":"per_liter","leaves":"enzyme"},{"product":"Detergent","rate":0.50,"basis":"per_liter","leaves":"detergent"}],"limits":[],"has_shade_check":false,"ends_with_spin":false},{"name":"Rinse","ratio":8.0,"celsius":40,"minutes":4,"doses":[],"limits":[],"has_shade_check":false,"ends_with_spin":false},{"name":"Enzyme wash","ratio":5.0,"celsius":50,"minutes":40,"doses":[{"product":"Acetic acid","rate":0.50,"basis":"per_liter","leaves":"acid"},{"product":"Cellulase","rate":10.00,"basis":"per_kg","leaves":"enzyme"}],"limits":[{"substance":"detergent","mg_per_kg":100}],"has_shade_check":true,"ends_with_spin":false},{"name":"Enzyme stop","ratio":8.0,"celsius":80,"minutes":10,"doses":[{"product":"Soda ash","rate":2.00,"basis":"per_liter","leaves":"alkali"}],"limits":[],"has_shade_check":false,"ends_with_spin":false},{"name":"Rinse","ratio":8.0,"celsius":40,"minutes":4,"doses":[],"limits":[],"has_shade_check":false,"ends_with_spin":false},{"name":"Soften","ratio":5.0,"celsius":40,"minutes":15,"doses":[{"product":"Silicone softener","rate":20.00,"basis":"per_kg"}],"limits":[{"substance":"enzyme","mg_per_kg":10},{"substance":"alkali","mg_per_kg":100}],"has_shade_check":false,"ends_with_spin":true}],"rinse":{"ratio":8.0,"celsius":30,"minutes":3},"extension_minutes":5,"max_extension_minutes":12},"machine":{"name":"Washer 2","max_kg":250.0,"min_liters":400,"max_liters":2500,"drained_pickup":100,"spun_pickup":55},"kg":20.5},"journal":[{"action":"filled","at":"2027-03-01T11:05:33.000252Z"},{"action":{"dosed":400},"at":"2027-03-01T11:05:34.000252Z"},{"action":{"dosed":200},"at":"2027-03-01T11:05:35.000252Z"},{"action":"started","at":"2027-03-01T11:05:36.000252Z"},{"action":"stopped","at":"2027-03-01T11:05:51.000252Z"},{"action":"drained","at":"2027-03-01T11:05:52.000252Z"},{"action":"filled","at":"2027-03-01T11:05:53.000252Z"},{"action":"started","at":"2027-03-01T11:05:54.000252Z"},{"action":"stopped","at":"2027-03-01T11:05:58.000252Z"},{"action":"drained","at":"2027-03-01T11:05:59.000252Z"},{"action":"filled","at":"2027-03-01T11:06:00.000252Z"},{"action":{"dosed":200},"at":"2027-03-01T11:06:01.000252Z"},{"action":{"dosed":205},"at":"2027-03-01T11:06:02.000252Z"},{"action":"started","at":"2027-03-01T11:06:03.000252Z"},{"action":"stopped","at":"2027-03-01T11:06:43.000252Z"},{"action":{"judged":"too_dark"},"at":"2027-03-01T11:06:44.000252Z"},{"action":"started","at":"2027-03-01T11:06:45.000252Z"},{"action":"stopped","at":"2027-03-01T11:06:50.000252Z"},{"action":{"judged":"too_dark"},"at":"2027-03-01T11:06:51.000252Z"},{"action":"started","at":"2027-03-01T11:06:52.000252Z"},{"action":"stopped","at":"2027-03-01T11:06:57.000252Z"},{"action":{"judged":"too_dark"},"at":"2027-03-01T11:06:58.000252Z"},{"action":"started","at":"2027-03-01T11:06:59.000252Z"},{"action":"stopped","at":"2027-03-01T11:07:01.000252Z"},{"action":{"judged":"too_light"},"at":"2027-03-01T11:07:02.000252Z"},{"action":"drained","at":"2027-03-01T11:07:03.000252Z"},{"action":"filled","at":"2027-03-01T11:07:04.000252Z"},{"action":"abandoned","at":"2027-03-01T11:07:06.000252Z"}],"remarks":""}
