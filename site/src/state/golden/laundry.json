{"machines":[[1,{"name":"Washer 1","max_kg":150.0,"min_liters":250,"max_liters":1500,"drained_pickup":60,"spun_pickup":55}],[2,{"name":"Washer 2","max_kg":250.0,"min_liters":400,"max_liters":2500,"drained_pickup":100,"spun_pickup":55}]],"recipes":[[4,{"name":"Mid-blue enzyme wash","baths":[{"name":"Desize","ratio":8.0,"celsius":60,"minutes":15,"doses":[{"product":"Amylase","rate":1.00,"basis":"per_liter","leaves":"enzyme"},{"product":"Detergent","rate":0.50,"basis":"per_liter","leaves":"detergent"}],"limits":[],"has_shade_check":false,"ends_with_spin":false},{"name":"Rinse","ratio":8.0,"celsius":40,"minutes":4,"doses":[],"limits":[],"has_shade_check":false,"ends_with_spin":false},{"name":"Enzyme wash","ratio":5.0,"celsius":50,"minutes":40,"doses":[{"product":"Acetic acid","rate":0.50,"basis":"per_liter","leaves":"acid"},{"product":"Cellulase","rate":10.00,"basis":"per_kg","leaves":"enzyme"}],"limits":[{"substance":"detergent","mg_per_kg":100}],"has_shade_check":true,"ends_with_spin":false},{"name":"Enzyme stop","ratio":8.0,"celsius":80,"minutes":10,"doses":[{"product":"Soda ash","rate":2.00,"basis":"per_liter","leaves":"alkali"}],"limits":[],"has_shade_check":false,"ends_with_spin":false},{"name":"Rinse","ratio":8.0,"celsius":40,"minutes":4,"doses":[],"limits":[],"has_shade_check":false,"ends_with_spin":false},{"name":"Soften","ratio":5.0,"celsius":40,"minutes":15,"doses":[{"product":"Silicone softener","rate":20.00,"basis":"per_kg"}],"limits":[{"substance":"enzyme","mg_per_kg":10},{"substance":"alkali","mg_per_kg":100}],"has_shade_check":false,"ends_with_spin":true}],"rinse":{"ratio":8.0,"celsius":30,"minutes":3},"extension_minutes":5,"max_extension_minutes":12}],[5,{"name":"Light bleach wash","baths":[{"name":"Desize","ratio":8.0,"celsius":60,"minutes":15,"doses":[{"product":"Amylase","rate":1.00,"basis":"per_liter","leaves":"enzyme"},{"product":"Detergent","rate":0.50,"basis":"per_liter","leaves":"detergent"}],"limits":[],"has_shade_check":false,"ends_with_spin":false},{"name":"Enzyme wash","ratio":5.0,"celsius":50,"minutes":40,"doses":[{"product":"Acetic acid","rate":0.50,"basis":"per_liter","leaves":"acid"},{"product":"Cellulase","rate":10.00,"basis":"per_kg","leaves":"enzyme"}],"limits":[{"substance":"detergent","mg_per_kg":100}],"has_shade_check":true,"ends_with_spin":false},{"name":"Bleach","ratio":10.0,"celsius":45,"minutes":12,"doses":[{"product":"Soda ash","rate":1.00,"basis":"per_liter","leaves":"alkali"},{"product":"Sodium hypochlorite","rate":15.00,"basis":"per_liter","leaves":"chlorine"}],"limits":[{"substance":"acid","mg_per_kg":20}],"has_shade_check":true,"ends_with_spin":false},{"name":"Neutralize","ratio":8.0,"celsius":40,"minutes":10,"doses":[{"product":"Sodium metabisulfite","rate":2.00,"basis":"per_liter","leaves":"sulfite"}],"limits":[{"substance":"chlorine","mg_per_kg":500}],"has_shade_check":false,"ends_with_spin":false},{"name":"Soften","ratio":5.0,"celsius":40,"minutes":15,"doses":[{"product":"Silicone softener","rate":20.00,"basis":"per_kg"}],"limits":[{"substance":"sulfite","mg_per_kg":50}],"has_shade_check":false,"ends_with_spin":true}],"rinse":{"ratio":8.0,"celsius":30,"minutes":3},"extension_minutes":3,"max_extension_minutes":9}],[6,{"name":"Enzyme and soften","baths":[{"name":"Desize","ratio":9.0,"celsius":60,"minutes":15,"doses":[{"product":"Amylase","rate":10.00,"basis":"per_kg","leaves":"enzyme"}],"limits":[],"has_shade_check":false,"ends_with_spin":false},{"name":"Soften","ratio":5.0,"celsius":40,"minutes":15,"doses":[{"product":"Silicone softener","rate":20.00,"basis":"per_kg"}],"limits":[{"substance":"enzyme","mg_per_kg":40}],"has_shade_check":false,"ends_with_spin":true}],"rinse":{"ratio":10.0,"celsius":30,"minutes":3},"extension_minutes":5,"max_extension_minutes":0}]],"next_id":7}
