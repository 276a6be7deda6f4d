{"items":{"machine":{"name":"Water pump","role":"assembly","size":"","tools":[],"is_single_use":false,"material":"steel","shapes":[],"slots":[{"id":"casing-bolt","item":"casing-bolt","label":"","quantity":6,"seat":{"along":-67.5,"radius":80,"angle":30,"pitch":0,"exit":"left"},"ties":[{"bond":"fastens","to":["casing"]},{"bond":"fastens","to":["backplate"]}]},{"id":"casing","item":"casing","label":"","quantity":1,"seat":{"along":-57.5,"radius":0,"angle":0,"pitch":0,"exit":"left"},"ties":[{"bond":"blocks","to":["casing-gasket"]},{"bond":"blocks","to":["locknut"]},{"bond":"blocks","to":["impeller"]}]},{"id":"casing-gasket","item":"casing-gasket","label":"","quantity":1,"seat":{"along":-56,"radius":0,"angle":0,"pitch":0,"exit":"left"},"ties":[{"bond":"seals","to":["casing"]},{"bond":"seals","to":["backplate"]}]},{"id":"locknut","item":"locknut","label":"","quantity":1,"seat":{"along":-100,"radius":0,"angle":0,"pitch":0,"exit":"left"},"ties":[{"bond":"fastens","to":["impeller"]}]},{"id":"impeller","item":"impeller","label":"","quantity":1,"seat":{"along":-78,"radius":0,"angle":0,"pitch":0,"exit":"left"},"ties":[{"bond":"blocks","to":["key"]},{"bond":"blocks","to":["shaft-seal"]}]},{"id":"key","item":"key","label":"","quantity":1,"seat":{"along":-88,"radius":7,"angle":0,"pitch":0,"exit":"outward"},"ties":[{"bond":"blocks","to":["shaft-seal"]}]},{"id":"shaft-seal","item":"shaft-seal","label":"","quantity":1,"seat":{"along":-56,"radius":0,"angle":0,"pitch":0,"exit":"left"},"ties":[{"bond":"blocks","to":["backplate"]},{"bond":"blocks","to":["motor","rotor","shaft"]}]},{"id":"backplate","item":"backplate","label":"","quantity":1,"seat":{"along":-48,"radius":0,"angle":0,"pitch":0,"exit":"left"},"ties":[{"bond":"blocks","to":["bracket"]}]},{"id":"motor-bolt","item":"bolt","label":"Motor bolt","quantity":4,"seat":{"along":-10,"radius":50,"angle":45,"pitch":0,"exit":"left"},"ties":[{"bond":"fastens","to":["motor"]},{"bond":"fastens","to":["bracket"]}]},{"id":"bracket","item":"bracket","label":"","quantity":1,"seat":{"along":0,"radius":0,"angle":0,"pitch":0,"exit":"left"},"ties":[]},{"id":"base","item":"base","label":"","quantity":1,"seat":{"along":-25,"radius":34,"angle":180,"pitch":0,"exit":"outward"},"ties":[{"bond":"blocks","to":["bracket"]}]},{"id":"base-bolt","item":"bolt","label":"Base bolt","quantity":2,"seat":{"along":-32,"radius":112,"angle":180,"pitch":15,"exit":"outward"},"ties":[{"bond":"fastens","to":["base"]},{"bond":"fastens","to":["bracket"]}]},{"id":"motor","item":"motor","label":"","quantity":1,"seat":{"along":0,"radius":0,"angle":0,"pitch":0,"exit":"right"},"ties":[{"bond":"blocks","to":["bracket"]}]}]},"casing-bolt":{"name":"Casing bolt","role":"fastener","size":"M8 × 28","tools":["13 mm wrench"],"is_single_use":false,"material":"black_steel","shapes":[{"form":"tube","start":-28,"length":28,"width":8,"bore":0,"second":10,"count":12},{"form":"hex","start":0,"length":5.6,"width":14.4,"bore":0,"second":10,"count":12}],"slots":[]},"bolt":{"name":"Hex bolt","role":"fastener","size":"M8 × 20","tools":["13 mm wrench"],"is_single_use":false,"material":"black_steel","shapes":[{"form":"tube","start":-20,"length":20,"width":8,"bore":0,"second":10,"count":12},{"form":"hex","start":0,"length":5.6,"width":14.4,"bore":0,"second":10,"count":12}],"slots":[]},"casing-gasket":{"name":"Casing gasket","role":"seal","size":"128 × 146 mm","tools":["Scraper"],"is_single_use":true,"material":"fiber","shapes":[{"form":"tube","start":0,"length":1.5,"width":146,"bore":128,"second":10,"count":12}],"slots":[]},"locknut":{"name":"Impeller locknut","role":"fastener","size":"M16 nylon insert","tools":["24 mm socket"],"is_single_use":true,"material":"black_steel","shapes":[{"form":"hex","start":0,"length":10,"width":27,"bore":17,"second":10,"count":12}],"slots":[]},"impeller":{"name":"Impeller","role":"part","size":"","tools":["Two-jaw puller"],"is_single_use":false,"material":"brass","shapes":[{"form":"tube","start":0,"length":4,"width":118,"bore":17,"second":10,"count":12},{"form":"tube","start":4,"length":18,"width":30,"bore":17,"second":10,"count":12},{"form":"blades","start":4,"length":16,"width":116,"bore":30,"second":10,"count":9}],"slots":[]},"key":{"name":"Shaft key","role":"part","size":"5 × 5 × 16 mm","tools":["Pliers"],"is_single_use":false,"material":"steel","shapes":[{"form":"box","start":0,"length":5,"width":16,"bore":0,"second":5,"count":12}],"slots":[]},"shaft-seal":{"name":"Mechanical seal","role":"seal","size":"17 mm","tools":["Seal pick"],"is_single_use":true,"material":"black_steel","shapes":[{"form":"tube","start":0,"length":5,"width":36,"bore":17,"second":10,"count":12},{"form":"spring","start":5,"length":14,"width":30,"bore":0,"second":10,"count":3},{"form":"tube","start":19,"length":3,"width":33,"bore":17,"second":10,"count":12}],"slots":[]},"backplate":{"name":"Backplate","role":"part","size":"","tools":[],"is_single_use":false,"material":"steel","shapes":[{"form":"tube","start":0,"length":8,"width":176,"bore":30,"second":10,"count":12}],"slots":[]},"bracket":{"name":"Bracket","role":"part","size":"","tools":[],"is_single_use":false,"material":"blue_paint","shapes":[{"form":"tube","start":0,"length":10,"width":124,"bore":56,"second":10,"count":12},{"form":"tube","start":10,"length":30,"width":70,"bore":56,"second":10,"count":12},{"form":"tube","start":40,"length":8,"width":176,"bore":56,"second":10,"count":12}],"slots":[]},"casing":{"name":"Casing","role":"assembly","size":"","tools":["Soft mallet"],"is_single_use":false,"material":"steel","shapes":[],"slots":[{"id":"volute","item":"volute","label":"","quantity":1,"seat":{"along":0,"radius":0,"angle":0,"pitch":0,"exit":"right"},"ties":[]},{"id":"outlet","item":"outlet","label":"","quantity":1,"seat":{"along":27,"radius":67,"angle":0,"pitch":0,"exit":"outward"},"ties":[{"bond":"blocks","to":["volute"]}]},{"id":"crush-washer","item":"crush-washer","label":"","quantity":1,"seat":{"along":27,"radius":71,"angle":180,"pitch":0,"exit":"outward"},"ties":[{"bond":"seals","to":["drain-plug"]}]},{"id":"drain-plug","item":"drain-plug","label":"","quantity":1,"seat":{"along":27,"radius":72.5,"angle":180,"pitch":0,"exit":"outward"},"ties":[{"bond":"fastens","to":["crush-washer"]},{"bond":"fastens","to":["volute"]}]}]},"volute":{"name":"Volute","role":"part","size":"","tools":[],"is_single_use":false,"material":"blue_paint","shapes":[{"form":"tube","start":0,"length":10,"width":176,"bore":128,"second":10,"count":12},{"form":"tube","start":10,"length":34,"width":142,"bore":128,"second":10,"count":12},{"form":"cone","start":44,"length":22,"width":142,"bore":128,"second":62,"count":12},{"form":"tube","start":66,"length":24,"width":62,"bore":48,"second":10,"count":12},{"form":"tube","start":90,"length":9,"width":94,"bore":48,"second":10,"count":12}],"slots":[]},"outlet":{"name":"Outlet","role":"part","size":"","tools":["Pipe wrench"],"is_single_use":false,"material":"blue_paint","shapes":[{"form":"tube","start":0,"length":42,"width":34,"bore":24,"second":10,"count":12},{"form":"tube","start":42,"length":8,"width":62,"bore":24,"second":10,"count":12}],"slots":[]},"crush-washer":{"name":"Crush washer","role":"seal","size":"10 mm","tools":[],"is_single_use":true,"material":"copper","shapes":[{"form":"tube","start":0,"length":1.5,"width":18,"bore":10,"second":10,"count":12}],"slots":[]},"drain-plug":{"name":"Drain plug","role":"fastener","size":"M10 × 8","tools":["17 mm wrench"],"is_single_use":false,"material":"black_steel","shapes":[{"form":"tube","start":-8,"length":8,"width":10,"bore":0,"second":10,"count":12},{"form":"hex","start":0,"length":7,"width":18,"bore":0,"second":10,"count":12}],"slots":[]},"motor":{"name":"Motor","role":"assembly","size":"","tools":[],"is_single_use":false,"material":"steel","shapes":[],"slots":[{"id":"front-shield","item":"shield","label":"Front shield","quantity":1,"seat":{"along":14,"radius":0,"angle":0,"pitch":0,"exit":"left"},"ties":[{"bond":"blocks","to":["stator"]}]},{"id":"stator","item":"stator","label":"","quantity":1,"seat":{"along":14,"radius":0,"angle":0,"pitch":0,"exit":"right"},"ties":[]},{"id":"terminal-box","item":"terminal-box","label":"","quantity":1,"seat":{"along":70,"radius":60,"angle":0,"pitch":0,"exit":"outward"},"ties":[{"bond":"blocks","to":["stator"]}]},{"id":"rotor","item":"rotor","label":"","quantity":1,"seat":{"along":0,"radius":0,"angle":0,"pitch":0,"exit":"right"},"ties":[{"bond":"blocks","to":["stator"]},{"bond":"blocks","to":["front-shield"]}]},{"id":"rear-shield","item":"shield","label":"Rear shield","quantity":1,"seat":{"along":146,"radius":0,"angle":0,"pitch":0,"exit":"right"},"ties":[{"bond":"blocks","to":["rotor"]}]},{"id":"tie-bolt","item":"tie-bolt","label":"","quantity":4,"seat":{"along":158,"radius":55,"angle":45,"pitch":0,"exit":"right"},"ties":[{"bond":"fastens","to":["front-shield"]},{"bond":"fastens","to":["stator"]},{"bond":"fastens","to":["rear-shield"]}]},{"id":"cooling-fan","item":"cooling-fan","label":"","quantity":1,"seat":{"along":165,"radius":0,"angle":0,"pitch":0,"exit":"right"},"ties":[{"bond":"blocks","to":["tie-bolt"]},{"bond":"blocks","to":["rear-shield"]}]},{"id":"circlip","item":"circlip","label":"Fan circlip","quantity":1,"seat":{"along":181,"radius":0,"angle":0,"pitch":0,"exit":"right"},"ties":[{"bond":"fastens","to":["cooling-fan"]}]},{"id":"cowl","item":"cowl","label":"","quantity":1,"seat":{"along":146,"radius":0,"angle":0,"pitch":0,"exit":"right"},"ties":[{"bond":"blocks","to":["circlip"]},{"bond":"blocks","to":["cooling-fan"]}]},{"id":"screw","item":"screw","label":"Cowl screw","quantity":3,"seat":{"along":152,"radius":67,"angle":60,"pitch":0,"exit":"outward"},"ties":[{"bond":"fastens","to":["cowl"]}]}]},"shield":{"name":"End shield","role":"part","size":"","tools":["Soft mallet"],"is_single_use":false,"material":"aluminum","shapes":[{"form":"tube","start":-12,"length":12,"width":50,"bore":40,"second":10,"count":12},{"form":"tube","start":0,"length":12,"width":124,"bore":24,"second":10,"count":12}],"slots":[]},"stator":{"name":"Stator","role":"assembly","size":"","tools":[],"is_single_use":false,"material":"steel","shapes":[],"slots":[{"id":"frame","item":"frame","label":"","quantity":1,"seat":{"along":132,"radius":0,"angle":0,"pitch":0,"exit":"left"},"ties":[]},{"id":"windings","item":"windings","label":"","quantity":1,"seat":{"along":13,"radius":0,"angle":0,"pitch":0,"exit":"right"},"ties":[{"bond":"blocks","to":["frame"]}]}]},"frame":{"name":"Finned frame","role":"part","size":"","tools":[],"is_single_use":false,"material":"blue_paint","shapes":[{"form":"gear","start":0,"length":132,"width":130,"bore":104,"second":10,"count":26}],"slots":[]},"windings":{"name":"Windings","role":"part","size":"","tools":["Press"],"is_single_use":false,"material":"copper","shapes":[{"form":"ring","start":0,"length":16,"width":100,"bore":0,"second":10,"count":12},{"form":"tube","start":16,"length":74,"width":104,"bore":64,"second":10,"count":12},{"form":"ring","start":90,"length":16,"width":100,"bore":0,"second":10,"count":12}],"slots":[]},"tie-bolt":{"name":"Tie bolt","role":"fastener","size":"M5 × 155","tools":["8 mm wrench"],"is_single_use":false,"material":"black_steel","shapes":[{"form":"tube","start":-155,"length":155,"width":5,"bore":0,"second":10,"count":12},{"form":"hex","start":0,"length":3.5,"width":9,"bore":0,"second":10,"count":12}],"slots":[]},"cooling-fan":{"name":"Cooling fan","role":"part","size":"","tools":[],"is_single_use":false,"material":"plastic","shapes":[{"form":"tube","start":0,"length":16,"width":32,"bore":17,"second":10,"count":12},{"form":"blades","start":0,"length":16,"width":112,"bore":30,"second":10,"count":8}],"slots":[]},"cowl":{"name":"Fan cowl","role":"part","size":"","tools":[],"is_single_use":false,"material":"blue_paint","shapes":[{"form":"tube","start":0,"length":36,"width":134,"bore":130,"second":10,"count":12},{"form":"cone","start":36,"length":12,"width":134,"bore":130,"second":108,"count":12},{"form":"cage","start":46,"length":3,"width":108,"bore":30,"second":10,"count":16}],"slots":[]},"screw":{"name":"Pan screw","role":"fastener","size":"M4 × 10","tools":["PH2 screwdriver"],"is_single_use":false,"material":"black_steel","shapes":[{"form":"tube","start":-10,"length":10,"width":4,"bore":0,"second":10,"count":12},{"form":"tube","start":0,"length":1.4,"width":8,"bore":0,"second":10,"count":12},{"form":"cone","start":1.4,"length":1.4,"width":8,"bore":0,"second":5.6,"count":12}],"slots":[]},"rotor":{"name":"Rotor","role":"assembly","size":"","tools":[],"is_single_use":false,"material":"steel","shapes":[],"slots":[{"id":"circlip","item":"circlip","label":"Bearing circlip","quantity":1,"seat":{"along":14,"radius":0,"angle":0,"pitch":0,"exit":"left"},"ties":[{"bond":"fastens","to":["front-bearing"]}]},{"id":"front-bearing","item":"bearing","label":"Front bearing","quantity":1,"seat":{"along":26,"radius":0,"angle":0,"pitch":0,"exit":"left"},"ties":[{"bond":"blocks","to":["shaft"]}]},{"id":"shaft","item":"shaft","label":"","quantity":1,"seat":{"along":0,"radius":0,"angle":0,"pitch":0,"exit":"right"},"ties":[]},{"id":"rear-bearing","item":"bearing","label":"Rear bearing","quantity":1,"seat":{"along":134,"radius":0,"angle":0,"pitch":0,"exit":"right"},"ties":[{"bond":"blocks","to":["shaft"]}]}]},"shaft":{"name":"Shaft and core","role":"part","size":"","tools":[],"is_single_use":false,"material":"steel","shapes":[{"form":"tube","start":-112,"length":138,"width":17,"bore":0,"second":10,"count":12},{"form":"tube","start":26,"length":16,"width":24,"bore":0,"second":10,"count":12},{"form":"gear","start":42,"length":76,"width":60,"bore":0,"second":10,"count":40},{"form":"tube","start":118,"length":16,"width":24,"bore":0,"second":10,"count":12},{"form":"tube","start":134,"length":52,"width":17,"bore":0,"second":10,"count":12}],"slots":[]},"bearing":{"name":"Ball bearing","role":"part","size":"6203, 17 × 40 × 12 mm","tools":["Bearing puller"],"is_single_use":false,"material":"steel","shapes":[{"form":"tube","start":0,"length":12,"width":40,"bore":34.25,"second":10,"count":12},{"form":"balls","start":3.125,"length":5.75,"width":34.25,"bore":0,"second":10,"count":11},{"form":"tube","start":0,"length":12,"width":22.75,"bore":17,"second":10,"count":12}],"slots":[]},"circlip":{"name":"Circlip","role":"fastener","size":"17 mm","tools":["Circlip pliers"],"is_single_use":false,"material":"black_steel","shapes":[{"form":"tube","start":0,"length":1.2,"width":22,"bore":17,"second":10,"count":12}],"slots":[]},"terminal-box":{"name":"Terminal box","role":"assembly","size":"","tools":["PH2 screwdriver"],"is_single_use":false,"material":"steel","shapes":[],"slots":[{"id":"box","item":"box","label":"","quantity":1,"seat":{"along":0,"radius":0,"angle":0,"pitch":0,"exit":"right"},"ties":[]},{"id":"lid-gasket","item":"lid-gasket","label":"","quantity":1,"seat":{"along":24,"radius":0,"angle":0,"pitch":0,"exit":"right"},"ties":[{"bond":"blocks","to":["box"]},{"bond":"seals","to":["lid"]}]},{"id":"lid","item":"lid","label":"","quantity":1,"seat":{"along":25.5,"radius":0,"angle":0,"pitch":0,"exit":"right"},"ties":[{"bond":"blocks","to":["lid-gasket"]}]},{"id":"screw","item":"screw","label":"Lid screw","quantity":4,"seat":{"along":30.5,"radius":30,"angle":45,"pitch":0,"exit":"right"},"ties":[{"bond":"fastens","to":["lid"]},{"bond":"fastens","to":["box"]}]}]},"box":{"name":"Box","role":"part","size":"","tools":[],"is_single_use":false,"material":"blue_paint","shapes":[{"form":"box","start":0,"length":24,"width":54,"bore":0,"second":54,"count":12}],"slots":[]},"lid-gasket":{"name":"Lid gasket","role":"seal","size":"54 × 54 mm","tools":[],"is_single_use":true,"material":"rubber","shapes":[{"form":"box","start":0,"length":1.5,"width":54,"bore":0,"second":54,"count":12}],"slots":[]},"lid":{"name":"Lid","role":"part","size":"","tools":[],"is_single_use":false,"material":"aluminum","shapes":[{"form":"box","start":0,"length":5,"width":56,"bore":0,"second":56,"count":12}],"slots":[]},"base":{"name":"Base","role":"assembly","size":"","tools":[],"is_single_use":false,"material":"steel","shapes":[],"slots":[{"id":"pedestal","item":"pedestal","label":"","quantity":1,"seat":{"along":0,"radius":0,"angle":0,"pitch":0,"exit":"right"},"ties":[]},{"id":"foot","item":"foot","label":"","quantity":4,"seat":{"along":78,"radius":90,"angle":45,"pitch":0,"exit":"right"},"ties":[{"bond":"blocks","to":["pedestal"]}]}]},"pedestal":{"name":"Pedestal","role":"part","size":"","tools":[],"is_single_use":false,"material":"black_steel","shapes":[{"form":"box","start":0,"length":70,"width":28,"bore":0,"second":44,"count":12},{"form":"box","start":70,"length":8,"width":160,"bore":0,"second":160,"count":12}],"slots":[]},"foot":{"name":"Foot","role":"assembly","size":"","tools":[],"is_single_use":false,"material":"steel","shapes":[],"slots":[{"id":"pad","item":"pad","label":"","quantity":1,"seat":{"along":0,"radius":0,"angle":0,"pitch":0,"exit":"right"},"ties":[]},{"id":"washer","item":"washer","label":"","quantity":2,"seat":{"along":10,"radius":0,"angle":0,"pitch":1.2,"exit":"right"},"ties":[{"bond":"blocks","to":["pad"]}]},{"id":"screw","item":"screw","label":"Foot screw","quantity":1,"seat":{"along":12.4,"radius":0,"angle":0,"pitch":0,"exit":"right"},"ties":[{"bond":"fastens","to":["washer"]},{"bond":"fastens","to":["pad"]}]}]},"pad":{"name":"Rubber pad","role":"part","size":"","tools":[],"is_single_use":false,"material":"rubber","shapes":[{"form":"cone","start":0,"length":10,"width":26,"bore":0,"second":20,"count":12}],"slots":[]},"washer":{"name":"Washer","role":"part","size":"M4","tools":[],"is_single_use":false,"material":"steel","shapes":[{"form":"tube","start":0,"length":1,"width":12,"bore":4,"second":10,"count":12}],"slots":[]}}}
