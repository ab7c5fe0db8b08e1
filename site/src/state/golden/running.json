{"ticket":{"number":3,"machine_id":1,"lot":"L-205","operator":"Çağrı","is_practice":false,"loaded":"2027-03-01T11:07:07.000252Z"},"job":{"recipe":{"name":"Enzyme and soften","baths":[{"name":"Desize","ratio":9.0,"celsius":60,"minutes":15,"doses":[{"product":"Amylase","rate":10.00,"basis":"per_kg","leaves":"enzyme"}],"limits":[],"has_shade_check":false,"ends_with_spin":false},{"name":"Soften","ratio":5.0,"celsius":40,"minutes":15,"doses":[{"product":"Silicone softener","rate":20.00,"basis":"per_kg"}],"limits":[{"substance":"enzyme","mg_per_kg":40}],"has_shade_check":false,"ends_with_spin":true}],"rinse":{"ratio":10.0,"celsius":30,"minutes":3},"extension_minutes":5,"max_extension_minutes":0},"machine":{"name":"Washer 1","max_kg":150.0,"min_liters":250,"max_liters":1500,"drained_pickup":60,"spun_pickup":55},"kg":100.0},"journal":[{"action":"filled","at":"2027-03-01T11:07:07.000252Z"},{"action":{"dosed":1000},"at":"2027-03-01T11:07:08.000252Z"},{"action":"started","at":"2027-03-01T11:07:09.000252Z"},{"action":"stopped","at":"2027-03-01T11:22:14.000252Z"},{"action":"drained","at":"2027-03-01T11:22:15.000252Z"},{"action":"filled","at":"2027-03-01T11:22:16.000252Z"},{"action":"started","at":"2027-03-01T11:22:17.000252Z"},{"action":"stopped","at":"2027-03-01T11:25:22.000252Z"},{"action":"drained","at":"2027-03-01T11:25:23.000252Z"},{"action":"filled","at":"2027-03-01T11:25:24.000252Z"},{"action":"started","at":"2027-03-01T11:25:25.000252Z"},{"action":"stopped","at":"2027-03-01T11:28:30.000252Z"},{"action":"drained","at":"2027-03-01T11:28:31.000252Z"},{"action":"filled","at":"2027-03-01T11:28:32.000252Z"},{"action":{"dosed":2000},"at":"2027-03-01T11:28:33.000252Z"},{"action":"started","at":"2027-03-01T11:28:34.000252Z"}],"remarks":""}
