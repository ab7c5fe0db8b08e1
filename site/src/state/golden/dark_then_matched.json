{"ticket":{"number":3,"machine_id":1,"lot":"L-204","operator":"Emre","is_practice":false,"loaded":"2027-03-01T09:01:54.500252Z"},"job":{"recipe":{"name":"Light bleach wash","baths":[{"name":"Desize","ratio":8.0,"celsius":60,"minutes":15,"doses":[{"product":"Amylase","rate":1.00,"basis":"per_liter","leaves":"enzyme"},{"product":"Detergent","rate":0.50,"basis":"per_liter","leaves":"detergent"}],"limits":[],"has_shade_check":false,"ends_with_spin":false},{"name":"Enzyme wash","ratio":5.0,"celsius":50,"minutes":40,"doses":[{"product":"Acetic acid","rate":0.50,"basis":"per_liter","leaves":"acid"},{"product":"Cellulase","rate":10.00,"basis":"per_kg","leaves":"enzyme"}],"limits":[{"substance":"detergent","mg_per_kg":100}],"has_shade_check":true,"ends_with_spin":false},{"name":"Bleach","ratio":10.0,"celsius":45,"minutes":12,"doses":[{"product":"Soda ash","rate":1.00,"basis":"per_liter","leaves":"alkali"},{"product":"Sodium hypochlorite","rate":15.00,"basis":"per_liter","leaves":"chlorine"}],"limits":[{"substance":"acid","mg_per_kg":20}],"has_shade_check":true,"ends_with_spin":false},{"name":"Neutralize","ratio":8.0,"celsius":40,"minutes":10,"doses":[{"product":"Sodium metabisulfite","rate":2.00,"basis":"per_liter","leaves":"sulfite"}],"limits":[{"substance":"chlorine","mg_per_kg":500}],"has_shade_check":false,"ends_with_spin":false},{"name":"Soften","ratio":5.0,"celsius":40,"minutes":15,"doses":[{"product":"Silicone softener","rate":20.00,"basis":"per_kg"}],"limits":[{"substance":"sulfite","mg_per_kg":50}],"has_shade_check":false,"ends_with_spin":true}],"rinse":{"ratio":8.0,"celsius":30,"minutes":3},"extension_minutes":3,"max_extension_minutes":9},"machine":{"name":"Washer 1","max_kg":150.0,"min_liters":250,"max_liters":1500,"drained_pickup":100,"spun_pickup":55},"kg":80.0},"journal":[{"action":"filled","at":"2027-03-01T09:01:54.500252Z"},{"action":{"dosed":640},"at":"2027-03-01T09:01:55.500252Z"},{"action":{"dosed":320},"at":"2027-03-01T09:01:56.500252Z"},{"action":"started","at":"2027-03-01T09:01:57.500252Z"},{"action":"stopped","at":"2027-03-01T09:16:58.000252Z"},{"action":"drained","at":"2027-03-01T09:16:59.000252Z"},{"action":"filled","at":"2027-03-01T09:17:00.000252Z"},{"action":"started","at":"2027-03-01T09:17:01.000252Z"},{"action":"stopped","at":"2027-03-01T09:20:01.500252Z"},{"action":"drained","at":"2027-03-01T09:20:02.500252Z"},{"action":"filled","at":"2027-03-01T09:20:03.500252Z"},{"action":{"dosed":200},"at":"2027-03-01T09:20:04.500252Z"},{"action":{"dosed":800},"at":"2027-03-01T09:20:05.500252Z"},{"action":"started","at":"2027-03-01T09:20:06.500252Z"},{"action":"stopped","at":"2027-03-01T10:00:07.000252Z"},{"action":{"judged":"too_dark"},"at":"2027-03-01T10:00:08.000252Z"},{"action":"started","at":"2027-03-01T10:00:09.000252Z"},{"action":"stopped","at":"2027-03-01T10:03:09.500252Z"},{"action":{"judged":"too_dark"},"at":"2027-03-01T10:03:10.500252Z"},{"action":"started","at":"2027-03-01T10:03:11.500252Z"},{"action":"stopped","at":"2027-03-01T10:06:12.000252Z"},{"action":{"judged":"too_dark"},"at":"2027-03-01T10:06:13.000252Z"},{"action":"started","at":"2027-03-01T10:06:14.000252Z"},{"action":"stopped","at":"2027-03-01T10:09:14.500252Z"},{"action":{"judged":"too_dark"},"at":"2027-03-01T10:09:15.500252Z"},{"action":"drained","at":"2027-03-01T10:09:16.500252Z"},{"action":"filled","at":"2027-03-01T10:09:17.500252Z"},{"action":"started","at":"2027-03-01T10:09:18.500252Z"},{"action":"stopped","at":"2027-03-01T10:12:19.000252Z"},{"action":"drained","at":"2027-03-01T10:12:20.000252Z"},{"action":"filled","at":"2027-03-01T10:12:21.000252Z"},{"action":"started","at":"2027-03-01T10:12:22.000252Z"},{"action":"stopped","at":"2027-03-01T10:15:22.500252Z"},{"action":"drained","at":"2027-03-01T10:15:23.500252Z"},{"action":"filled","at":"2027-03-01T10:15:24.500252Z"},{"action":{"dosed":800},"at":"2027-03-01T10:15:25.500252Z"},{"action":{"dosed":12000},"at":"2027-03-01T10:15:26.500252Z"},{"action":"started","at":"2027-03-01T10:15:27.500252Z"},{"action":"stopped","at":"2027-03-01T10:27:28.000252Z"},{"action":{"judged":"matches"},"at":"2027-03-01T10:27:29.000252Z"},{"action":"drained","at":"2027-03-01T10:27:30.000252Z"},{"action":"filled","at":"2027-03-01T10:27:31.000252Z"},{"action":"started","at":"2027-03-01T10:27:32.000252Z"},{"action":"stopped","at":"2027-03-01T10:30:32.500252Z"},{"action":"drained","at":"2027-03-01T10:30:33.500252Z"},{"action":"filled","at":"2027-03-01T10:30:34.500252Z"},{"action":"started","at":"2027-03-01T10:30:35.500252Z"},{"action":"stopped","at":"2027-03-01T10:33:36.000252Z"},{"action":"drained","at":"2027-03-01T10:33:37.000252Z"},{"action":"filled","at":"2027-03-01T10:33:38.000252Z"},{"action":{"dosed":1280},"at":"2027-03-01T10:33:39.000252Z"},{"action":"started","at":"2027-03-01T10:33:40.000252Z"},{"action":"stopped","at":"2027-03-01T10:43:40.500252Z"},{"action":"drained","at":"2027-03-01T10:43:41.500252Z"},{"action":"filled","at":"2027-03-01T10:43:42.500252Z"},{"action":"started","at":"2027-03-01T10:43:43.500252Z"},{"action":"stopped","at":"2027-03-01T10:46:44.000252Z"},{"action":"drained","at":"2027-03-01T10:46:45.000252Z"},{"action":"filled","at":"2027-03-01T10:46:46.000252Z"},{"action":"started","at":"2027-03-01T10:46:47.000252Z"},{"action":"stopped","at":"2027-03-01T10:49:47.500252Z"},{"action":"drained","at":"2027-03-01T10:49:48.500252Z"},{"action":"filled","at":"2027-03-01T10:49:49.500252Z"},{"action":{"dosed":1600},"at":"2027-03-01T10:49:50.500252Z"},{"action":"started","at":"2027-03-01T10:49:51.500252Z"},{"action":"stopped","at":"2027-03-01T11:04:52.000252Z"},{"action":"drained","at":"2027-03-01T11:04:53.000252Z"}],"remarks":""}
