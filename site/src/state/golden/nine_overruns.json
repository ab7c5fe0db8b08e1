{"ticket":{"number":1,"machine_id":1,"lot":"L-204","operator":"Emre","is_practice":false,"loaded":"2027-03-01T09:00:00.000252Z"},"job":{"recipe":{"name":"Light bleach wash","baths":[{"name":"Desize","ratio":8.0,"celsius":60,"minutes":15,"doses":[{"product":"Amylase","rate":1.00,"basis":"per_liter","leaves":"enzyme"},{"product":"Detergent","rate":0.50,"basis":"per_liter","leaves":"detergent"}],"limits":[],"has_shade_check":false,"ends_with_spin":false},{"name":"Enzyme wash","ratio":5.0,"celsius":50,"minutes":40,"doses":[{"product":"Acetic acid","rate":0.50,"basis":"per_liter","leaves":"acid"},{"product":"Cellulase","rate":10.00,"basis":"per_kg","leaves":"enzyme"}],"limits":[{"substance":"detergent","mg_per_kg":100}],"has_shade_check":true,"ends_with_spin":false},{"name":"Bleach","ratio":10.0,"celsius":45,"minutes":12,"doses":[{"product":"Soda ash","rate":1.00,"basis":"per_liter","leaves":"alkali"},{"product":"Sodium hypochlorite","rate":15.00,"basis":"per_liter","leaves":"chlorine"}],"limits":[{"substance":"acid","mg_per_kg":20}],"has_shade_check":true,"ends_with_spin":false},{"name":"Neutralize","ratio":8.0,"celsius":40,"minutes":10,"doses":[{"product":"Sodium metabisulfite","rate":2.00,"basis":"per_liter","leaves":"sulfite"}],"limits":[{"substance":"chlorine","mg_per_kg":500}],"has_shade_check":false,"ends_with_spin":false},{"name":"Soften","ratio":5.0,"celsius":40,"minutes":15,"doses":[{"product":"Silicone softener","rate":20.00,"basis":"per_kg"}],"limits":[{"substance":"sulfite","mg_per_kg":50}],"has_shade_check":false,"ends_with_spin":true}],"rinse":{"ratio":8.0,"celsius":30,"minutes":3},"extension_minutes":3,"max_extension_minutes":9},"machine":{"name":"Washer 1","max_kg":150.0,"min_liters":250,"max_liters":1500,"drained_pickup":100,"spun_pickup":55},"kg":80.0},"journal":[{"action":"filled","at":"2027-03-01T09:00:00.000252Z"},{"action":{"dosed":640},"at":"2027-03-01T09:00:01.000252Z"},{"action":{"dosed":320},"at":"2027-03-01T09:00:02.000252Z"},{"action":"started","at":"2027-03-01T09:00:03.000252Z"},{"action":"stopped","at":"2027-03-01T09:15:03.500252Z"},{"action":"drained","at":"2027-03-01T09:15:04.500252Z"},{"action":"filled","at":"2027-03-01T09:15:05.500252Z"},{"action":"started","at":"2027-03-01T09:15:06.500252Z"},{"action":"stopped","at":"2027-03-01T09:18:07.000252Z"},{"action":"drained","at":"2027-03-01T09:18:08.000252Z"},{"action":"filled","at":"2027-03-01T09:18:09.000252Z"},{"action":{"dosed":200},"at":"2027-03-01T09:18:10.000252Z"},{"action":{"dosed":800},"at":"2027-03-01T09:18:11.000252Z"},{"action":"started","at":"2027-03-01T09:18:12.000252Z"},{"action":"stopped","at":"2027-03-01T09:58:12.500252Z"},{"action":{"judged":"matches"},"at":"2027-03-01T09:58:13.500252Z"},{"action":"drained","at":"2027-03-01T09:58:14.500252Z"},{"action":"filled","at":"2027-03-01T09:58:15.500252Z"},{"action":"started","at":"2027-03-01T09:58:16.500252Z"},{"action":"stopped","at":"2027-03-01T10:01:17.000252Z"},{"action":"drained","at":"2027-03-01T10:01:18.000252Z"},{"action":"filled","at":"2027-03-01T10:01:19.000252Z"},{"action":"started","at":"2027-03-01T10:01:20.000252Z"},{"action":"stopped","at":"2027-03-01T10:04:20.500252Z"},{"action":"drained","at":"2027-03-01T10:04:21.500252Z"},{"action":"filled","at":"2027-03-01T10:04:22.500252Z"},{"action":{"dosed":800},"at":"2027-03-01T10:04:23.500252Z"},{"action":{"dosed":12000},"at":"2027-03-01T10:04:24.500252Z"},{"action":"started","at":"2027-03-01T10:04:25.500252Z"},{"action":"stopped","at":"2027-03-01T10:16:26.000252Z"},{"action":{"judged":"too_dark"},"at":"2027-03-01T10:16:27.000252Z"},{"action":{"changed_minutes":1},"at":"2027-03-01T10:16:28.000252Z"},{"action":"started","at":"2027-03-01T10:16:29.000252Z"},{"action":"stopped","at":"2027-03-01T10:18:27.000252Z"},{"action":{"judged":"too_dark"},"at":"2027-03-01T10:18:28.000252Z"},{"action":{"changed_minutes":1},"at":"2027-03-01T10:18:29.000252Z"},{"action":"started","at":"2027-03-01T10:18:30.000252Z"},{"action":"stopped","at":"2027-03-01T10:20:28.000252Z"},{"action":{"judged":"too_dark"},"at":"2027-03-01T10:20:29.000252Z"},{"action":{"changed_minutes":1},"at":"2027-03-01T10:20:30.000252Z"},{"action":"started","at":"2027-03-01T10:20:31.000252Z"},{"action":"stopped","at":"2027-03-01T10:22:29.000252Z"},{"action":{"judged":"too_dark"},"at":"2027-03-01T10:22:30.000252Z"},{"action":{"changed_minutes":1},"at":"2027-03-01T10:22:31.000252Z"},{"action":"started","at":"2027-03-01T10:22:32.000252Z"},{"action":"stopped","at":"2027-03-01T10:24:30.000252Z"},{"action":{"judged":"too_dark"},"at":"2027-03-01T10:24:31.000252Z"},{"action":{"changed_minutes":1},"at":"2027-03-01T10:24:32.000252Z"},{"action":"started","at":"2027-03-01T10:24:33.000252Z"},{"action":"stopped","at":"2027-03-01T10:26:31.000252Z"},{"action":{"judged":"too_dark"},"at":"2027-03-01T10:26:32.000252Z"},{"action":{"changed_minutes":1},"at":"2027-03-01T10:26:33.000252Z"},{"action":"started","at":"2027-03-01T10:26:34.000252Z"},{"action":"stopped","at":"2027-03-01T10:28:32.000252Z"},{"action":{"judged":"too_dark"},"at":"2027-03-01T10:28:33.000252Z"},{"action":{"changed_minutes":1},"at":"2027-03-01T10:28:34.000252Z"},{"action":"started","at":"2027-03-01T10:28:35.000252Z"},{"action":"stopped","at":"2027-03-01T10:30:33.000252Z"},{"action":{"judged":"too_dark"},"at":"2027-03-01T10:30:34.000252Z"},{"action":{"changed_minutes":1},"at":"2027-03-01T10:30:35.000252Z"},{"action":"started","at":"2027-03-01T10:30:36.000252Z"},{"action":"stopped","at":"2027-03-01T10:32:34.000252Z"},{"action":{"judged":"too_dark"},"at":"2027-03-01T10:32:35.000252Z"},{"action":{"changed_minutes":1},"at":"2027-03-01T10:32:36.000252Z"},{"action":"started","at":"2027-03-01T10:32:37.000252Z"},{"action":"stopped","at":"2027-03-01T10:34:35.000252Z"},{"action":{"judged":"matches"},"at":"2027-03-01T10:34:36.000252Z"},{"action":"drained","at":"2027-03-01T10:34:37.000252Z"},{"action":"filled","at":"2027-03-01T10:34:38.000252Z"},{"action":"started","at":"2027-03-01T10:34:39.000252Z"},{"action":"stopped","at":"2027-03-01T10:37:39.500252Z"},{"action":"drained","at":"2027-03-01T10:37:40.500252Z"},{"action":"filled","at":"2027-03-01T10:37:41.500252Z"},{"action":"started","at":"2027-03-01T10:37:42.500252Z"},{"action":"stopped","at":"2027-03-01T10:40:43.000252Z"},{"action":"drained","at":"2027-03-01T10:40:44.000252Z"},{"action":"filled","at":"2027-03-01T10:40:45.000252Z"},{"action":{"dosed":1280},"at":"2027-03-01T10:40:46.000252Z"},{"action":"started","at":"2027-03-01T10:40:47.000252Z"},{"action":"stopped","at":"2027-03-01T10:50:47.500252Z"},{"action":"drained","at":"2027-03-01T10:50:48.500252Z"},{"action":"filled","at":"2027-03-01T10:50:49.500252Z"},{"action":"started","at":"2027-03-01T10:50:50.500252Z"},{"action":"stopped","at":"2027-03-01T10:53:51.000252Z"},{"action":"drained","at":"2027-03-01T10:53:52.000252Z"},{"action":"filled","at":"2027-03-01T10:53:53.000252Z"},{"action":"started","at":"2027-03-01T10:53:54.000252Z"},{"action":"stopped","at":"2027-03-01T10:56:54.500252Z"},{"action":"drained","at":"2027-03-01T10:56:55.500252Z"},{"action":"filled","at":"2027-03-01T10:56:56.500252Z"},{"action":{"dosed":1600},"at":"2027-03-01T10:56:57.500252Z"},{"action":"started","at":"2027-03-01T10:56:58.500252Z"},{"action":"stopped","at":"2027-03-01T11:11:59.000252Z"},{"action":"drained","at":"2027-03-01T11:12:00.000252Z"}],"remarks":"","edition":"fourth"}
