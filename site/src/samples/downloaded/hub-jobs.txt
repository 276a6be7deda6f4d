Left end cap | 17 mm cone wrench | 1 End cap
O-ring | Seal pick | 1 O-ring
Cap |  | 1 Cap, 1 O-ring
Disc screw | T25 Torx key | 1 Disc screw
6 × Disc screw, Brake disc | T25 Torx key | 1 Brake disc
Left end cap, 6 × Disc screw, Brake disc, Dust seal | 17 mm cone wrench, T25 Torx key, Seal pick | 1 Dust seal
Left end cap, 6 × Disc screw, Brake disc, Dust seal, Lockring, Cassette, Right end cap, Freehub, Axle, Freehub seal, Hub shell | 17 mm cone wrench, T25 Torx key, Seal pick, Lockring tool, Chain whip, Soft mallet | 1 Hub shell, 1 Freehub seal, 1 Dust seal
Left end cap, 6 × Disc screw, Brake disc, Dust seal, Lockring, Cassette, Right end cap, Freehub, Axle, Freehub seal, Hub shell, Left bearing | 17 mm cone wrench, T25 Torx key, Seal pick, Lockring tool, Chain whip, Soft mallet, Bearing puller | 1 Ball bearing, 1 Freehub seal, 1 Dust seal
Left end cap, 6 × Disc screw, Brake disc, Dust seal, Lockring, Cassette, Right end cap, Freehub, Axle, Freehub seal, Hub shell, Left bearing, Ratchet ring, Right bearing, Barrel | 17 mm cone wrench, T25 Torx key, Seal pick, Lockring tool, Chain whip, Soft mallet, Bearing puller, Ratchet ring tool | 1 Barrel, 1 Freehub seal, 1 Dust seal
Left end cap, 6 × Disc screw, Brake disc, Dust seal, Lockring, Cassette, Right end cap, Freehub, Axle, Freehub seal, Hub shell, Ratchet ring, Right bearing | 17 mm cone wrench, T25 Torx key, Seal pick, Lockring tool, Chain whip, Soft mallet, Ratchet ring tool, Bearing puller | 1 Ball bearing, 1 Freehub seal, 1 Dust seal
Left end cap, 6 × Disc screw, Brake disc, Dust seal, Lockring, Cassette, Right end cap, Freehub, Axle, Freehub seal, Hub shell, Ratchet ring | 17 mm cone wrench, T25 Torx key, Seal pick, Lockring tool, Chain whip, Soft mallet, Ratchet ring tool | 1 Ratchet ring, 1 Freehub seal, 1 Dust seal
Left end cap, Lockring, Cassette, Right end cap, Freehub, Axle | 17 mm cone wrench, Lockring tool, Chain whip, Soft mallet | 1 Axle, 1 Freehub seal
Lockring, Cassette, Right end cap, Freehub, Freehub seal | Lockring tool, Chain whip, 17 mm cone wrench | 1 Freehub seal
Lockring, Cassette, Right end cap, Freehub | Lockring tool, Chain whip, 17 mm cone wrench | 1 Freehub, 1 Freehub seal
Lockring, Cassette, Right end cap, Freehub, Pawl clip | Lockring tool, Chain whip, 17 mm cone wrench, Seal pick | 1 Pawl clip, 1 Freehub seal
Lockring, Cassette, Right end cap, Freehub, Pawl clip, 3 × Pawl set, Circlip, Outer bearing, Spacer sleeve, Inner bearing, Splined body | Lockring tool, Chain whip, 17 mm cone wrench, Seal pick, Circlip pliers, Bearing puller | 1 Splined body, 1 Freehub seal
Lockring, Cassette, Right end cap, Freehub, Pawl clip, Pawl set | Lockring tool, Chain whip, 17 mm cone wrench, Seal pick | 1 Pawl set, 1 Freehub seal
Lockring, Cassette, Right end cap, Freehub, Pawl clip, Pawl set, Pawl, Pawl spring | Lockring tool, Chain whip, 17 mm cone wrench, Seal pick, Tweezers | 1 Pawl spring, 1 Freehub seal
Lockring, Cassette, Right end cap, Freehub, Pawl clip, Pawl set, Pawl | Lockring tool, Chain whip, 17 mm cone wrench, Seal pick | 1 Pawl, 1 Freehub seal
Lockring, Cassette, Right end cap, Freehub, Circlip, Outer bearing, Spacer sleeve, Inner bearing | Lockring tool, Chain whip, 17 mm cone wrench, Circlip pliers, Bearing puller | 1 Ball bearing, 1 Freehub seal
Lockring, Cassette, Right end cap, Freehub, Circlip, Outer bearing, Spacer sleeve | Lockring tool, Chain whip, 17 mm cone wrench, Circlip pliers, Bearing puller | 1 Spacer sleeve, 1 Freehub seal
Lockring, Cassette, Right end cap, Freehub, Circlip, Outer bearing | Lockring tool, Chain whip, 17 mm cone wrench, Circlip pliers, Bearing puller | 1 Ball bearing, 1 Freehub seal
Lockring, Cassette, Right end cap, Freehub, Circlip | Lockring tool, Chain whip, 17 mm cone wrench, Circlip pliers | 1 Circlip, 1 Freehub seal
Lockring, Cassette | Lockring tool, Chain whip | 1 Cassette
Lockring, Cassette, 2 × Loose sprocket, 3 × Cluster screw, Sprocket cluster | Lockring tool, Chain whip, 2 mm hex key | 1 Sprocket cluster
Lockring, Cassette, 2 × Loose sprocket, Cluster screw | Lockring tool, Chain whip, 2 mm hex key | 1 Cluster screw
Lockring, Cassette, Loose sprocket | Lockring tool, Chain whip | 1 Loose sprocket
Lockring | Lockring tool | 1 Lockring
Lockring, Right end cap | Lockring tool, 17 mm cone wrench | 1 End cap
Lockring, Right end cap, O-ring | Lockring tool, 17 mm cone wrench, Seal pick | 1 O-ring
Lockring, Right end cap, Cap | Lockring tool, 17 mm cone wrench | 1 Cap, 1 O-ring
