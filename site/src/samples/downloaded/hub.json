{"items":{"machine":{"name":"Bicycle hub","role":"assembly","size":"","tools":[],"is_single_use":false,"material":"steel","shapes":[],"slots":[{"id":"left-cap","item":"end-cap","label":"Left end cap","quantity":1,"seat":{"along":-50,"radius":0,"angle":0,"pitch":0,"exit":"left"},"ties":[{"bond":"fastens","to":["axle"]},{"bond":"fastens","to":["dust-seal"]}]},{"id":"disc-screw","item":"disc-screw","label":"","quantity":6,"seat":{"along":-50,"radius":21,"angle":0,"pitch":0,"exit":"left"},"ties":[{"bond":"fastens","to":["disc"]},{"bond":"fastens","to":["shell"]}]},{"id":"disc","item":"disc","label":"","quantity":1,"seat":{"along":-48,"radius":0,"angle":0,"pitch":0,"exit":"left"},"ties":[{"bond":"blocks","to":["dust-seal"]},{"bond":"blocks","to":["shell"]}]},{"id":"dust-seal","item":"dust-seal","label":"","quantity":1,"seat":{"along":-48,"radius":0,"angle":0,"pitch":0,"exit":"left"},"ties":[{"bond":"blocks","to":["shell","left-bearing"]}]},{"id":"shell","item":"shell","label":"","quantity":1,"seat":{"along":0,"radius":0,"angle":0,"pitch":0,"exit":"right"},"ties":[]},{"id":"axle","item":"axle","label":"","quantity":1,"seat":{"along":0,"radius":0,"angle":0,"pitch":0,"exit":"right"},"ties":[{"bond":"blocks","to":["shell","left-bearing"]},{"bond":"blocks","to":["shell","right-bearing"]}]},{"id":"freehub-seal","item":"freehub-seal","label":"","quantity":1,"seat":{"along":30,"radius":0,"angle":0,"pitch":0,"exit":"right"},"ties":[{"bond":"blocks","to":["shell","ratchet"]},{"bond":"seals","to":["freehub"]}]},{"id":"freehub","item":"freehub","label":"","quantity":1,"seat":{"along":19,"radius":0,"angle":0,"pitch":0,"exit":"right"},"ties":[{"bond":"blocks","to":["axle"]},{"bond":"blocks","to":["freehub-seal"]}]},{"id":"cassette","item":"cassette","label":"","quantity":1,"seat":{"along":34,"radius":0,"angle":0,"pitch":0,"exit":"right"},"ties":[{"bond":"blocks","to":["freehub"]}]},{"id":"lockring","item":"lockring","label":"","quantity":1,"seat":{"along":67,"radius":0,"angle":0,"pitch":0,"exit":"right"},"ties":[{"bond":"fastens","to":["cassette"]},{"bond":"blocks","to":["right-cap"]}]},{"id":"right-cap","item":"end-cap","label":"Right end cap","quantity":1,"seat":{"along":67,"radius":0,"angle":0,"pitch":0,"exit":"right"},"ties":[{"bond":"fastens","to":["axle"]},{"bond":"fastens","to":["freehub"]}]}]},"end-cap":{"name":"End cap","role":"assembly","size":"","tools":["17 mm cone wrench"],"is_single_use":false,"material":"steel","shapes":[],"slots":[{"id":"o-ring","item":"o-ring","label":"","quantity":1,"seat":{"along":1,"radius":0,"angle":0,"pitch":0,"exit":"left"},"ties":[{"bond":"seals","to":["cap"]}]},{"id":"cap","item":"cap","label":"","quantity":1,"seat":{"along":0,"radius":0,"angle":0,"pitch":0,"exit":"right"},"ties":[]}]},"cap":{"name":"Cap","role":"part","size":"","tools":[],"is_single_use":false,"material":"aluminum","shapes":[{"form":"tube","start":0,"length":5,"width":22,"bore":18,"second":10,"count":12},{"form":"hex","start":5,"length":7,"width":21,"bore":15,"second":10,"count":12}],"slots":[]},"o-ring":{"name":"O-ring","role":"seal","size":"15 × 1.5 mm","tools":["Seal pick"],"is_single_use":true,"material":"rubber","shapes":[{"form":"ring","start":-1.5,"length":1.5,"width":18,"bore":0,"second":10,"count":12}],"slots":[]},"disc-screw":{"name":"Disc screw","role":"fastener","size":"M4 × 10","tools":["T25 Torx key"],"is_single_use":false,"material":"black_steel","shapes":[{"form":"tube","start":-10,"length":10,"width":4,"bore":0,"second":10,"count":12},{"form":"tube","start":0,"length":1.4,"width":8,"bore":0,"second":10,"count":12},{"form":"cone","start":1.4,"length":1.4,"width":8,"bore":0,"second":5.6,"count":12}],"slots":[]},"disc":{"name":"Brake disc","role":"part","size":"","tools":[],"is_single_use":false,"material":"steel","shapes":[{"form":"tube","start":0,"length":2,"width":52,"bore":32,"second":10,"count":12},{"form":"blades","start":0,"length":2,"width":104,"bore":48,"second":10,"count":6},{"form":"tube","start":0,"length":2,"width":116,"bore":92,"second":10,"count":12}],"slots":[]},"dust-seal":{"name":"Dust seal","role":"seal","size":"15 × 28 mm","tools":["Seal pick"],"is_single_use":true,"material":"rubber","shapes":[{"form":"tube","start":0,"length":2,"width":28,"bore":15,"second":10,"count":12}],"slots":[]},"axle":{"name":"Axle","role":"part","size":"","tools":["Soft mallet"],"is_single_use":false,"material":"steel","shapes":[{"form":"tube","start":-62,"length":141,"width":15,"bore":10,"second":10,"count":12}],"slots":[]},"freehub-seal":{"name":"Freehub seal","role":"seal","size":"38 × 46 mm","tools":[],"is_single_use":true,"material":"rubber","shapes":[{"form":"tube","start":0,"length":2,"width":46,"bore":38,"second":10,"count":12}],"slots":[]},"shell":{"name":"Hub shell","role":"assembly","size":"","tools":[],"is_single_use":false,"material":"steel","shapes":[],"slots":[{"id":"left-bearing","item":"bearing","label":"Left bearing","quantity":1,"seat":{"along":-41,"radius":0,"angle":0,"pitch":0,"exit":"left"},"ties":[{"bond":"blocks","to":["barrel"]}]},{"id":"barrel","item":"barrel","label":"","quantity":1,"seat":{"along":0,"radius":0,"angle":0,"pitch":0,"exit":"right"},"ties":[]},{"id":"right-bearing","item":"bearing","label":"Right bearing","quantity":1,"seat":{"along":11,"radius":0,"angle":0,"pitch":0,"exit":"right"},"ties":[{"bond":"blocks","to":["barrel"]}]},{"id":"ratchet","item":"ratchet","label":"","quantity":1,"seat":{"along":19,"radius":0,"angle":0,"pitch":0,"exit":"right"},"ties":[{"bond":"blocks","to":["right-bearing"]}]}]},"barrel":{"name":"Barrel","role":"part","size":"","tools":[],"is_single_use":false,"material":"green_paint","shapes":[{"form":"tube","start":-48,"length":12,"width":50,"bore":28,"second":10,"count":12},{"form":"tube","start":-36,"length":3,"width":64,"bore":28,"second":10,"count":12},{"form":"cone","start":-33,"length":22,"width":36,"bore":28,"second":30,"count":12},{"form":"cone","start":-11,"length":22,"width":30,"bore":22,"second":42,"count":12},{"form":"tube","start":11,"length":7,"width":44,"bore":28,"second":10,"count":12},{"form":"tube","start":18,"length":12,"width":46,"bore":38,"second":10,"count":12},{"form":"tube","start":22,"length":3,"width":68,"bore":46,"second":10,"count":12}],"slots":[]},"bearing":{"name":"Ball bearing","role":"part","size":"6902, 15 × 28 × 7 mm","tools":["Bearing puller"],"is_single_use":false,"material":"steel","shapes":[{"form":"tube","start":0,"length":7,"width":28,"bore":24.75,"second":10,"count":12},{"form":"balls","start":1.875,"length":3.25,"width":24.75,"bore":0,"second":10,"count":11},{"form":"tube","start":0,"length":7,"width":18.25,"bore":15,"second":10,"count":12}],"slots":[]},"ratchet":{"name":"Ratchet ring","role":"part","size":"","tools":["Ratchet ring tool"],"is_single_use":false,"material":"black_steel","shapes":[{"form":"gear","start":0,"length":10,"width":38,"bore":31,"second":10,"count":30}],"slots":[]},"freehub":{"name":"Freehub","role":"assembly","size":"","tools":[],"is_single_use":false,"material":"steel","shapes":[],"slots":[{"id":"pawl-clip","item":"pawl-clip","label":"","quantity":1,"seat":{"along":5.5,"radius":0,"angle":0,"pitch":0,"exit":"left"},"ties":[{"bond":"fastens","to":["pawl-set"]}]},{"id":"body","item":"body","label":"","quantity":1,"seat":{"along":0,"radius":0,"angle":0,"pitch":0,"exit":"right"},"ties":[]},{"id":"pawl-set","item":"pawl-set","label":"","quantity":3,"seat":{"along":5,"radius":11,"angle":20,"pitch":0,"exit":"outward"},"ties":[{"bond":"blocks","to":["body"]}]},{"id":"inner-bearing","item":"bearing","label":"Inner bearing","quantity":1,"seat":{"along":14,"radius":0,"angle":0,"pitch":0,"exit":"right"},"ties":[{"bond":"blocks","to":["body"]}]},{"id":"sleeve","item":"sleeve","label":"","quantity":1,"seat":{"along":21,"radius":0,"angle":0,"pitch":0,"exit":"right"},"ties":[{"bond":"blocks","to":["inner-bearing"]}]},{"id":"outer-bearing","item":"bearing","label":"Outer bearing","quantity":1,"seat":{"along":39,"radius":0,"angle":0,"pitch":0,"exit":"right"},"ties":[{"bond":"blocks","to":["sleeve"]}]},{"id":"circlip","item":"circlip","label":"","quantity":1,"seat":{"along":46,"radius":0,"angle":0,"pitch":0,"exit":"right"},"ties":[{"bond":"fastens","to":["outer-bearing"]}]}]},"pawl-clip":{"name":"Pawl clip","role":"fastener","size":"30 mm","tools":["Seal pick"],"is_single_use":false,"material":"black_steel","shapes":[{"form":"ring","start":0,"length":1,"width":31,"bore":0,"second":10,"count":12}],"slots":[]},"body":{"name":"Splined body","role":"part","size":"","tools":[],"is_single_use":false,"material":"brass","shapes":[{"form":"tube","start":0,"length":11,"width":22,"bore":16,"second":10,"count":12},{"form":"tube","start":11,"length":3,"width":38,"bore":16,"second":10,"count":12},{"form":"gear","start":14,"length":34,"width":35,"bore":28,"second":10,"count":18}],"slots":[]},"pawl-set":{"name":"Pawl set","role":"assembly","size":"","tools":[],"is_single_use":false,"material":"steel","shapes":[],"slots":[{"id":"spring","item":"spring","label":"","quantity":2,"seat":{"along":0,"radius":2.2,"angle":0,"pitch":0,"exit":"right"},"ties":[]},{"id":"pawl","item":"pawl","label":"","quantity":1,"seat":{"along":2.5,"radius":0,"angle":0,"pitch":0,"exit":"right"},"ties":[{"bond":"blocks","to":["spring"]}]}]},"spring":{"name":"Pawl spring","role":"part","size":"","tools":["Tweezers"],"is_single_use":false,"material":"steel","shapes":[{"form":"spring","start":0,"length":2.5,"width":3,"bore":0,"second":10,"count":3}],"slots":[]},"pawl":{"name":"Pawl","role":"part","size":"","tools":[],"is_single_use":false,"material":"black_steel","shapes":[{"form":"box","start":0,"length":1.5,"width":9,"bore":0,"second":7,"count":12}],"slots":[]},"sleeve":{"name":"Spacer sleeve","role":"part","size":"","tools":[],"is_single_use":false,"material":"aluminum","shapes":[{"form":"tube","start":0,"length":18,"width":19,"bore":15,"second":10,"count":12}],"slots":[]},"circlip":{"name":"Circlip","role":"fastener","size":"15 mm","tools":["Circlip pliers"],"is_single_use":false,"material":"black_steel","shapes":[{"form":"tube","start":0,"length":1.2,"width":20,"bore":15,"second":10,"count":12}],"slots":[]},"cassette":{"name":"Cassette","role":"assembly","size":"","tools":["Chain whip"],"is_single_use":false,"material":"steel","shapes":[],"slots":[{"id":"cluster","item":"cluster","label":"","quantity":1,"seat":{"along":0,"radius":0,"angle":0,"pitch":0,"exit":"right"},"ties":[]},{"id":"cluster-screw","item":"cluster-screw","label":"","quantity":3,"seat":{"along":22,"radius":22,"angle":0,"pitch":0,"exit":"right"},"ties":[{"bond":"fastens","to":["cluster"]}]},{"id":"sprocket","item":"sprocket","label":"","quantity":2,"seat":{"along":24,"radius":0,"angle":0,"pitch":4.5,"exit":"right"},"ties":[{"bond":"blocks","to":["cluster-screw"]}]}]},"cluster":{"name":"Sprocket cluster","role":"part","size":"","tools":[],"is_single_use":false,"material":"steel","shapes":[{"form":"gear","start":0,"length":2,"width":96,"bore":40,"second":10,"count":32},{"form":"gear","start":5,"length":2,"width":87,"bore":40,"second":10,"count":29},{"form":"gear","start":10,"length":2,"width":78,"bore":40,"second":10,"count":26},{"form":"gear","start":15,"length":2,"width":69,"bore":40,"second":10,"count":23},{"form":"gear","start":20,"length":2,"width":60,"bore":40,"second":10,"count":20},{"form":"tube","start":0,"length":24,"width":40,"bore":35,"second":10,"count":12}],"slots":[]},"cluster-screw":{"name":"Cluster screw","role":"fastener","size":"M2 × 22","tools":["2 mm hex key"],"is_single_use":false,"material":"black_steel","shapes":[{"form":"tube","start":-22,"length":22,"width":2,"bore":0,"second":10,"count":12},{"form":"tube","start":0,"length":0.7,"width":4,"bore":0,"second":10,"count":12},{"form":"cone","start":0.7,"length":0.7,"width":4,"bore":0,"second":2.8,"count":12}],"slots":[]},"sprocket":{"name":"Loose sprocket","role":"part","size":"","tools":[],"is_single_use":false,"material":"steel","shapes":[{"form":"gear","start":0,"length":2,"width":51,"bore":35,"second":10,"count":17},{"form":"tube","start":2,"length":2.5,"width":40,"bore":35,"second":10,"count":12}],"slots":[]},"lockring":{"name":"Lockring","role":"fastener","size":"","tools":["Lockring tool"],"is_single_use":false,"material":"black_steel","shapes":[{"form":"gear","start":0,"length":3,"width":41,"bore":24,"second":10,"count":36}],"slots":[]}}}
