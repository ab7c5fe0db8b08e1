{"ticket":{"number":1,"machine_id":1,"lot":"L-204","operator":"Çağrı","is_practice":false,"loaded":"2027-03-01T09:00:00.000252Z"},"job":{"recipe":{"name":"Light bleach wash","baths":[{"name":"Desize","ratio":8.0,"celsius":60,"minutes":15,"doses":[{"product":"Amylase","rate":1.00,"basis":"per_liter","leaves":"enzyme"},{"product":"Detergent","rate":0.50,"basis":"per_liter","leaves":"detergent"}],"limits":[],"has_shade_check":false,"ends_with_spin":false},{"name":"Enzyme wash","ratio":5.0,"celsius":50,"minutes":40,"doses":[{"product":"Acetic acid","rate":0.50,"basis":"per_liter","leaves":"acid"},{"product":"Cellulase","rate":10.00,"basis":"per_kg","leaves":"enzyme"}],"limits":[{"substance":"detergent","mg_per_kg":100}],"has_shade_check":true,"ends_with_spin":false},{"name":"Bleach","ratio":10.0,"celsius":45,"minutes":12,"doses":[{"product":"Soda ash","rate":1.00,"basis":"per_liter","leaves":"alkali"},{"product":"Sodium hypochlorite","rate":15.00,"basis":"per_liter","leaves":"chlorine"}],"limits":[{"substance":"acid","mg_per_kg":20}],"has_shade_check":true,"ends_with_spin":false},{"name":"Neutralize","ratio":8.0,"celsius":40,"minutes":10,"doses":[{"product":"Sodium metabisulfite","rate":2.00,"basis":"per_liter","leaves":"sulfite"}],"limits":[{"substance":"chlorine","mg_per_kg":500}],"has_shade_check":false,"ends_with_spin":false},{"name":"Soften","ratio":5.0,"celsius":40,"minutes":15,"doses":[{"product":"Silicone softener","rate":20.00,"basis":"per_kg"}],"limits":[{"substance":"sulfite","mg_per_kg":50}],"has_shade_check":false,"ends_with_spin":true}],"rinse":{"ratio":8.0,"celsius":30,"minutes":3},"extension_minutes":3,"max_extension_minutes":9},"machine":{"name":"Washer 1","max_kg":150.0,"min_liters":250,"max_liters":1500,"drained_pickup":100,"spun_pickup":55},"kg":82.5},"journal":[{"action":"filled","at":"2027-03-01T09:00:00.000252Z"},{"action":{"dosed":660},"at":"2027-03-01T09:00:01.000252Z"},{"action":{"dosed":330},"at":"2027-03-01T09:00:02.000252Z"},{"action":"started","at":"2027-03-01T09:00:03.000252Z"},{"action":"stopped","at":"2027-03-01T09:15:08.000252Z"},{"action":"drained","at":"2027-03-01T09:15:09.000252Z"},{"action":"filled","at":"2027-03-01T09:15:10.000252Z"},{"action":"started","at":"2027-03-01T09:15:11.000252Z"},{"action":"stopped","at":"2027-03-01T09:18:16.000252Z"},{"action":"drained","at":"2027-03-01T09:18:17.000252Z"},{"action":"filled","at":"2027-03-01T09:18:18.000252Z"},{"action":{"dosed":207},"at":"2027-03-01T09:18:19.000252Z"},{"action":{"dosed":825},"at":"2027-03-01T09:18:20.000252Z"},{"action":"started","at":"2027-03-01T09:18:21.000252Z"},{"action":"stopped","at":"2027-03-01T09:58:26.000252Z"},{"action":{"judged":"matches"},"at":"2027-03-01T09:58:27.000252Z"},{"action":"drained","at":"2027-03-01T09:58:28.000252Z"},{"action":"filled","at":"2027-03-01T09:58:29.000252Z"},{"action":"started","at":"2027-03-01T09:58:30.000252Z"},{"action":"stopped","at":"2027-03-01T10:01:35.000252Z"},{"action":"drained","at":"2027-03-01T10:01:36.000252Z"},{"action":"filled","at":"2027-03-01T10:01:37.000252Z"},{"action":"started","at":"2027-03-01T10:01:38.000252Z"},{"action":"stopped","at":"2027-03-01T10:04:43.000252Z"},{"action":"drained","at":"2027-03-01T10:04:44.000252Z"},{"action":"filled","at":"2027-03-01T10:04:45.000252Z"},{"action":{"dosed":825},"at":"2027-03-01T10:04:46.000252Z"},{"action":{"dosed":13000},"at":"2027-03-01T10:04:47.000252Z"},{"action":"started","at":"2027-03-01T10:04:48.000252Z"},{"action":"stopped","at":"2027-03-01T10:16:53.000252Z"},{"action":{"judged":"too_dark"},"at":"2027-03-01T10:16:54.000252Z"},{"action":"started","at":"2027-03-01T10:16:55.000252Z"},{"action":"stopped","at":"2027-03-01T10:20:00.000252Z"},{"action":{"judged":"too_dark"},"at":"2027-03-01T10:20:01.000252Z"},{"action":"started","at":"2027-03-01T10:20:02.000252Z"},{"action":"stopped","at":"2027-03-01T10:23:07.000252Z"},{"action":{"judged":"too_dark"},"at":"2027-03-01T10:23:08.000252Z"},{"action":"started","at":"2027-03-01T10:23:09.000252Z"},{"action":"stopped","at":"2027-03-01T10:26:14.000252Z"},{"action":{"judged":"too_dark"},"at":"2027-03-01T10:26:15.000252Z"},{"action":"drained","at":"2027-03-01T10:26:16.000252Z"},{"action":"filled","at":"2027-03-01T10:26:17.000252Z"},{"action":"started","at":"2027-03-01T10:26:18.000252Z"},{"action":"stopped","at":"2027-03-01T10:29:23.000252Z"},{"action":"drained","at":"2027-03-01T10:29:24.000252Z"},{"action":"filled","at":"2027-03-01T10:29:25.000252Z"},{"action":"started","at":"2027-03-01T10:29:26.000252Z"},{"action":"stopped","at":"2027-03-01T10:32:31.000252Z"},{"action":"drained","at":"2027-03-01T10:32:32.000252Z"},{"action":"filled","at":"2027-03-01T10:32:33.000252Z"},{"action":{"dosed":1320},"at":"2027-03-01T10:32:34.000252Z"},{"action":"started","at":"2027-03-01T10:32:35.000252Z"},{"action":"stopped","at":"2027-03-01T10:44:05.000252Z"},{"action":"drained","at":"2027-03-01T10:44:06.000252Z"},{"action":"filled","at":"2027-03-01T10:44:07.000252Z"},{"action":"started","at":"2027-03-01T10:44:08.000252Z"},{"action":"stopped","at":"2027-03-01T10:47:13.000252Z"},{"action":"drained","at":"2027-03-01T10:47:14.000252Z"},{"action":"filled","at":"2027-03-01T10:47:15.000252Z"},{"action":"started","at":"2027-03-01T10:47:16.000252Z"},{"action":"stopped","at":"2027-03-01T10:50:21.000252Z"},{"action":"drained","at":"2027-03-01T10:50:22.000252Z"},{"action":"filled","at":"2027-03-01T10:50:23.000252Z"},{"action":{"dosed":1650},"at":"2027-03-01T10:50:24.000252Z"},{"action":"started","at":"2027-03-01T10:50:25.000252Z"},{"action":"stopped","at":"2027-03-01T11:05:30.000252Z"},{"action":"drained","at":"2027-03-01T11:05:31.000252Z"}],"remarks":"İki pantolon yırtık."}
