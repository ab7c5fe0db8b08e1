{"ticket":{"number":2,"machine_id":1,"lot":"L-204","operator":"Emre","is_practice":false,"loaded":"2027-03-01T09:01:06.000252Z"},"job":{"recipe":{"name":"Mid-blue enzyme wash","baths":[{"name":"Desize","ratio":8.0,"celsius":60,"minutes":15,"doses":[{"product":"Amylase","rate":1.00,"basis":"per_liter","leaves":"enzyme"},{"product":"Detergent","rate":0.50,"basis":"per_liter","leaves":"detergent"}],"limits":[],"has_shade_check":false,"ends_with_spin":false},{"name":"Rinse","ratio":8.0,"celsius":40,"minutes":4,"doses":[],"limits":[],"has_shade_check":false,"ends_with_spin":false},{"name":"Enzyme wash","ratio":5.0,"celsius":50,"minutes":40,"doses":[{"product":"Acetic acid","rate":0.50,"basis":"per_liter","leaves":"acid"},{"product":"Cellulase","rate":10.00,"basis":"per_kg","leaves":"enzyme"}],"limits":[{"substance":"detergent","mg_per_kg":100}],"has_shade_check":true,"ends_with_spin":false},{"name":"Enzyme stop","ratio":8.0,"celsius":80,"minutes":10,"doses":[{"product":"Soda ash","rate":2.00,"basis":"per_liter","leaves":"alkali"}],"limits":[],"has_shade_check":false,"ends_with_spin":false},{"name":"Rinse","ratio":8.0,"celsius":40,"minutes":4,"doses":[],"limits":[],"has_shade_check":false,"ends_with_spin":false},{"name":"Soften","ratio":5.0,"celsius":40,"minutes":15,"doses":[{"product":"Silicone softener","rate":20.00,"basis":"per_kg"}],"limits":[{"substance":"enzyme","mg_per_kg":10},{"substance":"alkali","mg_per_kg":100}],"has_shade_check":false,"ends_with_spin":true}],"rinse":{"ratio":8.0,"celsius":30,"minutes":3},"extension_minutes":5,"max_extension_minutes":12},"machine":{"name":"Washer 1","max_kg":150.0,"min_liters":250,"max_liters":1500,"drained_pickup":100,"spun_pickup":55},"kg":80.0},"journal":[{"action":"filled","at":"2027-03-01T09:01:06.000252Z"},{"action":{"dosed":640},"at":"2027-03-01T09:01:07.000252Z"},{"action":{"dosed":320},"at":"2027-03-01T09:01:08.000252Z"},{"action":"started","at":"2027-03-01T09:01:09.000252Z"},{"action":"stopped","at":"2027-03-01T09:16:09.500252Z"},{"action":"drained","at":"2027-03-01T09:16:10.500252Z"},{"action":"filled","at":"2027-03-01T09:16:11.500252Z"},{"action":"started","at":"2027-03-01T09:16:12.500252Z"},{"action":"stopped","at":"2027-03-01T09:20:13.000252Z"},{"action":"drained","at":"2027-03-01T09:20:14.000252Z"},{"action":"filled","at":"2027-03-01T09:20:15.000252Z"},{"action":{"dosed":200},"at":"2027-03-01T09:20:16.000252Z"},{"action":{"dosed":800},"at":"2027-03-01T09:20:17.000252Z"},{"action":"started","at":"2027-03-01T09:20:18.000252Z"},{"action":"stopped","at":"2027-03-01T10:00:18.500252Z"},{"action":{"judged":"too_dark"},"at":"2027-03-01T10:00:19.500252Z"},{"action":"started","at":"2027-03-01T10:00:20.500252Z"},{"action":"stopped","at":"2027-03-01T10:20:20.500252Z"},{"action":{"judged":"too_dark"},"at":"2027-03-01T10:20:21.500252Z"},{"action":"started","at":"2027-03-01T10:20:22.500252Z"},{"action":"stopped","at":"2027-03-01T10:25:23.000252Z"},{"action":{"judged":"too_dark"},"at":"2027-03-01T10:25:24.000252Z"},{"action":"started","at":"2027-03-01T10:25:25.000252Z"},{"action":"stopped","at":"2027-03-01T10:27:25.500252Z"},{"action":{"judged":"too_dark"},"at":"2027-03-01T10:27:26.500252Z"},{"action":"drained","at":"2027-03-01T10:27:27.500252Z"},{"action":"filled","at":"2027-03-01T10:27:28.500252Z"},{"action":{"dosed":1280},"at":"2027-03-01T10:27:29.500252Z"},{"action":"started","at":"2027-03-01T10:27:30.500252Z"},{"action":"stopped","at":"2027-03-01T10:37:31.000252Z"},{"action":"drained","at":"2027-03-01T10:37:32.000252Z"},{"action":"filled","at":"2027-03-01T10:37:33.000252Z"},{"action":"started","at":"2027-03-01T10:37:34.000252Z"},{"action":"stopped","at":"2027-03-01T10:41:34.500252Z"},{"action":"drained","at":"2027-03-01T10:41:35.500252Z"},{"action":"filled","at":"2027-03-01T10:41:36.500252Z"},{"action":"started","at":"2027-03-01T10:41:37.500252Z"},{"action":"stopped","at":"2027-03-01T10:44:38.000252Z"},{"action":"drained","at":"2027-03-01T10:44:39.000252Z"},{"action":"filled","at":"2027-03-01T10:44:40.000252Z"},{"action":{"dosed":1600},"at":"2027-03-01T10:44:41.000252Z"},{"action":"started","at":"2027-03-01T10:44:42.000252Z"},{"action":"stopped","at":"2027-03-01T10:59:42.500252Z"},{"action":"drained","at":"2027-03-01T10:59:43.500252Z"}],"remarks":""}
