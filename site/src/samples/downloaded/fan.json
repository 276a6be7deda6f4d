{"items":{"machine":{"name":"Desk fan","role":"assembly","size":"","tools":[],"is_single_use":false,"material":"steel","shapes":[],"slots":[{"id":"front-guard","item":"front-guard","label":"","quantity":1,"seat":{"along":-62,"radius":0,"angle":0,"pitch":0,"exit":"left"},"ties":[{"bond":"blocks","to":["spinner"]},{"bond":"blocks","to":["blades"]}]},{"id":"clip","item":"clip","label":"","quantity":4,"seat":{"along":-60,"radius":129,"angle":0,"pitch":0,"exit":"outward"},"ties":[{"bond":"fastens","to":["front-guard"]},{"bond":"fastens","to":["rear-guard"]}]},{"id":"spinner","item":"spinner","label":"","quantity":1,"seat":{"along":-80,"radius":0,"angle":0,"pitch":0,"exit":"left"},"ties":[{"bond":"fastens","to":["blades"]}]},{"id":"blades","item":"blades","label":"","quantity":1,"seat":{"along":-40,"radius":0,"angle":0,"pitch":0,"exit":"left"},"ties":[{"bond":"blocks","to":["guard-nut"]},{"bond":"blocks","to":["motor","rotor"]}]},{"id":"guard-nut","item":"guard-nut","label":"","quantity":1,"seat":{"along":-16,"radius":0,"angle":0,"pitch":0,"exit":"left"},"ties":[{"bond":"fastens","to":["rear-guard"]}]},{"id":"rear-guard","item":"rear-guard","label":"","quantity":1,"seat":{"along":-58,"radius":0,"angle":0,"pitch":0,"exit":"right"},"ties":[{"bond":"blocks","to":["nose-screw"]},{"bond":"blocks","to":["nose"]}]},{"id":"nose-screw","item":"screw","label":"Nose screw","quantity":4,"seat":{"along":-4,"radius":42,"angle":45,"pitch":0,"exit":"left"},"ties":[{"bond":"fastens","to":["nose"]},{"bond":"fastens","to":["motor"]}]},{"id":"nose","item":"nose","label":"","quantity":1,"seat":{"along":0,"radius":0,"angle":0,"pitch":0,"exit":"left"},"ties":[]},{"id":"stand","item":"stand","label":"","quantity":1,"seat":{"along":30,"radius":50,"angle":180,"pitch":0,"exit":"outward"},"ties":[{"bond":"blocks","to":["nose"]}]},{"id":"motor","item":"motor","label":"","quantity":1,"seat":{"along":0,"radius":0,"angle":0,"pitch":0,"exit":"right"},"ties":[{"bond":"blocks","to":["nose"]}]},{"id":"cowl","item":"cowl","label":"","quantity":1,"seat":{"along":0,"radius":0,"angle":0,"pitch":0,"exit":"right"},"ties":[{"bond":"blocks","to":["motor"]}]},{"id":"knob","item":"knob","label":"","quantity":1,"seat":{"along":80,"radius":50,"angle":0,"pitch":0,"exit":"outward"},"ties":[{"bond":"blocks","to":["cowl"]}]},{"id":"screw","item":"screw","label":"Cowl screw","quantity":1,"seat":{"along":112,"radius":0,"angle":0,"pitch":0,"exit":"right"},"ties":[{"bond":"fastens","to":["cowl"]}]}]},"front-guard":{"name":"Front guard","role":"part","size":"","tools":[],"is_single_use":false,"material":"steel","shapes":[{"form":"ring","start":-2,"length":5,"width":260,"bore":0,"second":10,"count":12},{"form":"cage","start":0,"length":44,"width":258,"bore":60,"second":10,"count":36},{"form":"tube","start":42,"length":3,"width":64,"bore":0,"second":10,"count":12}],"slots":[]},"rear-guard":{"name":"Rear guard","role":"part","size":"","tools":[],"is_single_use":false,"material":"steel","shapes":[{"form":"ring","start":-2,"length":5,"width":260,"bore":0,"second":10,"count":12},{"form":"cage","start":0,"length":44,"width":258,"bore":60,"second":10,"count":36},{"form":"tube","start":42,"length":3,"width":64,"bore":30,"second":10,"count":12}],"slots":[]},"clip":{"name":"Guard clip","role":"fastener","size":"","tools":["Flat screwdriver"],"is_single_use":false,"material":"black_steel","shapes":[{"form":"box","start":0,"length":3,"width":14,"bore":0,"second":10,"count":12}],"slots":[]},"spinner":{"name":"Spinner","role":"fastener","size":"Left-hand thread","tools":["Strap wrench"],"is_single_use":false,"material":"black_steel","shapes":[{"form":"cone","start":0,"length":16,"width":40,"bore":0,"second":18,"count":12}],"slots":[]},"blades":{"name":"Blades","role":"part","size":"","tools":[],"is_single_use":false,"material":"brass","shapes":[{"form":"tube","start":0,"length":40,"width":44,"bore":8,"second":10,"count":12},{"form":"blades","start":2,"length":36,"width":232,"bore":40,"second":10,"count":4}],"slots":[]},"guard-nut":{"name":"Guard nut","role":"fastener","size":"M30","tools":["Strap wrench"],"is_single_use":false,"material":"black_steel","shapes":[{"form":"gear","start":0,"length":10,"width":54,"bore":30,"second":10,"count":12}],"slots":[]},"nose":{"name":"Nose plate","role":"part","size":"","tools":[],"is_single_use":false,"material":"green_paint","shapes":[{"form":"tube","start":0,"length":4,"width":104,"bore":24,"second":10,"count":12},{"form":"tube","start":4,"length":22,"width":30,"bore":24,"second":10,"count":12}],"slots":[]},"cowl":{"name":"Cowl","role":"part","size":"","tools":[],"is_single_use":false,"material":"green_paint","shapes":[{"form":"tube","start":0,"length":92,"width":104,"bore":99,"second":10,"count":12},{"form":"cone","start":92,"length":18,"width":104,"bore":99,"second":70,"count":12},{"form":"tube","start":110,"length":2,"width":70,"bore":0,"second":10,"count":12}],"slots":[]},"knob":{"name":"Swing knob","role":"part","size":"","tools":["Pliers"],"is_single_use":false,"material":"plastic","shapes":[{"form":"tube","start":0,"length":10,"width":7,"bore":0,"second":10,"count":12},{"form":"cone","start":10,"length":12,"width":12,"bore":0,"second":18,"count":12}],"slots":[]},"screw":{"name":"Pan screw","role":"fastener","size":"M4 × 12","tools":["PH2 screwdriver"],"is_single_use":false,"material":"black_steel","shapes":[{"form":"tube","start":-12,"length":12,"width":4,"bore":0,"second":10,"count":12},{"form":"tube","start":0,"length":1.4,"width":8,"bore":0,"second":10,"count":12},{"form":"cone","start":1.4,"length":1.4,"width":8,"bore":0,"second":5.6,"count":12}],"slots":[]},"motor":{"name":"Motor","role":"assembly","size":"","tools":[],"is_single_use":false,"material":"steel","shapes":[],"slots":[{"id":"through-screw","item":"through-screw","label":"","quantity":2,"seat":{"along":0,"radius":36,"angle":0,"pitch":0,"exit":"left"},"ties":[{"bond":"fastens","to":["front-end"]},{"bond":"fastens","to":["stator"]},{"bond":"fastens","to":["rear-end"]}]},{"id":"front-end","item":"motor-end","label":"Front end","quantity":1,"seat":{"along":10,"radius":0,"angle":0,"pitch":0,"exit":"left"},"ties":[{"bond":"blocks","to":["rotor"]}]},{"id":"rotor","item":"rotor","label":"","quantity":1,"seat":{"along":0,"radius":0,"angle":0,"pitch":0,"exit":"left"},"ties":[{"bond":"blocks","to":["stator"]}]},{"id":"stator","item":"stator","label":"","quantity":1,"seat":{"along":60,"radius":0,"angle":0,"pitch":0,"exit":"left"},"ties":[]},{"id":"rear-end","item":"motor-end","label":"Rear end","quantity":1,"seat":{"along":60,"radius":0,"angle":0,"pitch":0,"exit":"right"},"ties":[]},{"id":"gearbox","item":"gearbox","label":"","quantity":1,"seat":{"along":70,"radius":0,"angle":0,"pitch":0,"exit":"right"},"ties":[{"bond":"blocks","to":["rear-end"]}]}]},"through-screw":{"name":"Through screw","role":"fastener","size":"M4 × 68","tools":["PH2 screwdriver"],"is_single_use":false,"material":"black_steel","shapes":[{"form":"tube","start":-68,"length":68,"width":4,"bore":0,"second":10,"count":12},{"form":"tube","start":0,"length":1.4,"width":8,"bore":0,"second":10,"count":12},{"form":"cone","start":1.4,"length":1.4,"width":8,"bore":0,"second":5.6,"count":12}],"slots":[]},"motor-end":{"name":"Motor end","role":"assembly","size":"","tools":["Soft mallet"],"is_single_use":false,"material":"steel","shapes":[],"slots":[{"id":"felt","item":"felt","label":"","quantity":1,"seat":{"along":0,"radius":0,"angle":0,"pitch":0,"exit":"left"},"ties":[{"bond":"blocks","to":["bearing"]}]},{"id":"bearing","item":"bearing","label":"","quantity":1,"seat":{"along":7,"radius":0,"angle":0,"pitch":0,"exit":"left"},"ties":[{"bond":"blocks","to":["bracket"]}]},{"id":"bracket","item":"bracket","label":"","quantity":1,"seat":{"along":0,"radius":0,"angle":0,"pitch":0,"exit":"right"},"ties":[]}]},"felt":{"name":"Felt seal","role":"seal","size":"8 × 26 mm","tools":["Seal pick"],"is_single_use":true,"material":"fiber","shapes":[{"form":"tube","start":0,"length":2,"width":26,"bore":8,"second":10,"count":12}],"slots":[]},"bearing":{"name":"Ball bearing","role":"part","size":"608, 8 × 22 × 7 mm","tools":["Bearing puller"],"is_single_use":false,"material":"steel","shapes":[{"form":"tube","start":0,"length":7,"width":22,"bore":18.5,"second":10,"count":12},{"form":"balls","start":1.75,"length":3.5,"width":18.5,"bore":0,"second":10,"count":11},{"form":"tube","start":0,"length":7,"width":11.5,"bore":8,"second":10,"count":12}],"slots":[]},"bracket":{"name":"End bracket","role":"part","size":"","tools":[],"is_single_use":false,"material":"aluminum","shapes":[{"form":"tube","start":0,"length":7,"width":30,"bore":22,"second":10,"count":12},{"form":"tube","start":0,"length":7,"width":92,"bore":84,"second":10,"count":12},{"form":"tube","start":7,"length":3,"width":92,"bore":12,"second":10,"count":12}],"slots":[]},"rotor":{"name":"Rotor","role":"part","size":"","tools":[],"is_single_use":false,"material":"steel","shapes":[{"form":"tube","start":-72,"length":156,"width":8,"bore":0,"second":10,"count":12},{"form":"gear","start":-52,"length":34,"width":44,"bore":8,"second":10,"count":28}],"slots":[]},"stator":{"name":"Stator","role":"part","size":"","tools":[],"is_single_use":false,"material":"copper","shapes":[{"form":"ring","start":0,"length":12,"width":72,"bore":0,"second":10,"count":12},{"form":"tube","start":12,"length":26,"width":84,"bore":46,"second":10,"count":12},{"form":"ring","start":38,"length":12,"width":72,"bore":0,"second":10,"count":12}],"slots":[]},"gearbox":{"name":"Gearbox","role":"assembly","size":"","tools":["3 mm hex key"],"is_single_use":false,"material":"steel","shapes":[],"slots":[{"id":"case","item":"case","label":"","quantity":1,"seat":{"along":0,"radius":0,"angle":0,"pitch":0,"exit":"right"},"ties":[]},{"id":"sun","item":"sun","label":"","quantity":1,"seat":{"along":5,"radius":0,"angle":0,"pitch":0,"exit":"right"},"ties":[{"bond":"blocks","to":["case"]}]},{"id":"planet","item":"planet","label":"","quantity":3,"seat":{"along":3,"radius":19,"angle":30,"pitch":0,"exit":"right"},"ties":[{"bond":"blocks","to":["sun"]}]},{"id":"gasket","item":"gasket","label":"","quantity":1,"seat":{"along":18,"radius":0,"angle":0,"pitch":0,"exit":"right"},"ties":[{"bond":"blocks","to":["case"]},{"bond":"seals","to":["cover"]}]},{"id":"cover","item":"cover","label":"","quantity":1,"seat":{"along":19,"radius":0,"angle":0,"pitch":0,"exit":"right"},"ties":[{"bond":"blocks","to":["planet"]},{"bond":"blocks","to":["gasket"]}]},{"id":"screw","item":"screw","label":"Cover screw","quantity":3,"seat":{"along":22,"radius":35,"angle":0,"pitch":0,"exit":"right"},"ties":[{"bond":"fastens","to":["cover"]},{"bond":"fastens","to":["case"]}]}]},"case":{"name":"Gear case","role":"part","size":"","tools":[],"is_single_use":false,"material":"aluminum","shapes":[{"form":"tube","start":0,"length":3,"width":78,"bore":10,"second":10,"count":12},{"form":"tube","start":3,"length":15,"width":78,"bore":63,"second":10,"count":12}],"slots":[]},"sun":{"name":"Sun gear","role":"part","size":"","tools":[],"is_single_use":false,"material":"brass","shapes":[{"form":"gear","start":0,"length":8,"width":17,"bore":6,"second":10,"count":10}],"slots":[]},"planet":{"name":"Planet","role":"assembly","size":"","tools":["Tweezers"],"is_single_use":false,"material":"steel","shapes":[],"slots":[{"id":"pin","item":"pin","label":"","quantity":1,"seat":{"along":0,"radius":0,"angle":0,"pitch":0,"exit":"right"},"ties":[]},{"id":"planet-gear","item":"planet-gear","label":"","quantity":1,"seat":{"along":2,"radius":0,"angle":0,"pitch":0,"exit":"right"},"ties":[{"bond":"blocks","to":["pin"]}]},{"id":"washer","item":"washer","label":"","quantity":2,"seat":{"along":10.5,"radius":0,"angle":0,"pitch":1.5,"exit":"right"},"ties":[{"bond":"blocks","to":["planet-gear"]}]}]},"pin":{"name":"Pin","role":"part","size":"","tools":[],"is_single_use":false,"material":"steel","shapes":[{"form":"tube","start":0,"length":2,"width":10,"bore":0,"second":10,"count":12},{"form":"tube","start":2,"length":13,"width":5,"bore":0,"second":10,"count":12}],"slots":[]},"planet-gear":{"name":"Planet gear","role":"part","size":"","tools":[],"is_single_use":false,"material":"plastic","shapes":[{"form":"gear","start":0,"length":8,"width":24,"bore":5,"second":10,"count":14}],"slots":[]},"washer":{"name":"Thrust washer","role":"part","size":"5 mm","tools":[],"is_single_use":false,"material":"copper","shapes":[{"form":"tube","start":0,"length":1,"width":11,"bore":5,"second":10,"count":12}],"slots":[]},"gasket":{"name":"Gearbox gasket","role":"seal","size":"63 × 78 mm","tools":["Scraper"],"is_single_use":true,"material":"fiber","shapes":[{"form":"tube","start":0,"length":1,"width":78,"bore":63,"second":10,"count":12}],"slots":[]},"cover":{"name":"Gear cover","role":"part","size":"","tools":[],"is_single_use":false,"material":"aluminum","shapes":[{"form":"tube","start":0,"length":3,"width":78,"bore":0,"second":10,"count":12}],"slots":[]},"stand":{"name":"Stand","role":"assembly","size":"","tools":["5 mm hex key"],"is_single_use":false,"material":"steel","shapes":[],"slots":[{"id":"column","item":"column","label":"","quantity":1,"seat":{"along":0,"radius":0,"angle":0,"pitch":0,"exit":"right"},"ties":[]},{"id":"foot","item":"foot","label":"","quantity":4,"seat":{"along":135,"radius":62,"angle":0,"pitch":0,"exit":"right"},"ties":[{"bond":"blocks","to":["column"]}]},{"id":"screw","item":"screw","label":"Foot screw","quantity":4,"seat":{"along":141,"radius":62,"angle":0,"pitch":0,"exit":"right"},"ties":[{"bond":"fastens","to":["foot"]}]}]},"column":{"name":"Column and base","role":"part","size":"","tools":[],"is_single_use":false,"material":"green_paint","shapes":[{"form":"cone","start":0,"length":105,"width":28,"bore":0,"second":42,"count":12},{"form":"cone","start":105,"length":22,"width":42,"bore":0,"second":160,"count":12},{"form":"tube","start":127,"length":8,"width":160,"bore":0,"second":10,"count":12}],"slots":[]},"foot":{"name":"Rubber foot","role":"part","size":"","tools":[],"is_single_use":false,"material":"rubber","shapes":[{"form":"cone","start":0,"length":6,"width":22,"bore":0,"second":18,"count":12}],"slots":[]}}}
