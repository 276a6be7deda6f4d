Casing bolt | 13 mm wrench | 1 Casing bolt
6 × Casing bolt, Casing | 13 mm wrench, Soft mallet | 1 Casing, 1 Casing gasket
6 × Casing bolt, Casing, Outlet, Drain plug, Volute | 13 mm wrench, Soft mallet, Pipe wrench, 17 mm wrench | 1 Volute, 1 Casing gasket, 1 Crush washer
6 × Casing bolt, Casing, Outlet | 13 mm wrench, Soft mallet, Pipe wrench | 1 Outlet, 1 Casing gasket
6 × Casing bolt, Casing, Drain plug, Crush washer | 13 mm wrench, Soft mallet, 17 mm wrench | 1 Crush washer, 1 Casing gasket
6 × Casing bolt, Casing, Drain plug | 13 mm wrench, Soft mallet, 17 mm wrench | 1 Drain plug, 1 Casing gasket, 1 Crush washer
6 × Casing bolt, Casing, Casing gasket | 13 mm wrench, Soft mallet, Scraper | 1 Casing gasket
6 × Casing bolt, Casing, Impeller locknut | 13 mm wrench, Soft mallet, 24 mm socket | 1 Impeller locknut, 1 Casing gasket
6 × Casing bolt, Casing, Impeller locknut, Impeller | 13 mm wrench, Soft mallet, 24 mm socket, Two-jaw puller | 1 Impeller, 1 Casing gasket, 1 Impeller locknut
6 × Casing bolt, Casing, Impeller locknut, Impeller, Shaft key | 13 mm wrench, Soft mallet, 24 mm socket, Two-jaw puller, Pliers | 1 Shaft key, 1 Casing gasket, 1 Impeller locknut
6 × Casing bolt, Casing, Impeller locknut, Impeller, Shaft key, Mechanical seal | 13 mm wrench, Soft mallet, 24 mm socket, Two-jaw puller, Pliers, Seal pick | 1 Mechanical seal, 1 Casing gasket, 1 Impeller locknut
6 × Casing bolt, Casing, Impeller locknut, Impeller, Shaft key, Mechanical seal, Backplate | 13 mm wrench, Soft mallet, 24 mm socket, Two-jaw puller, Pliers, Seal pick | 1 Backplate, 1 Casing gasket, 1 Impeller locknut, 1 Mechanical seal
Motor bolt | 13 mm wrench | 1 Hex bolt
6 × Casing bolt, Casing, Impeller locknut, Impeller, Shaft key, Mechanical seal, Backplate, 4 × Motor bolt, 2 × Base bolt, Base, Motor, Bracket | 13 mm wrench, Soft mallet, 24 mm socket, Two-jaw puller, Pliers, Seal pick | 1 Bracket, 1 Casing gasket, 1 Impeller locknut, 1 Mechanical seal
2 × Base bolt, Base | 13 mm wrench | 1 Base
2 × Base bolt, Base, 4 × Foot, Pedestal | 13 mm wrench | 1 Pedestal
2 × Base bolt, Base, Foot | 13 mm wrench | 1 Foot
2 × Base bolt, Base, Foot screw, 2 × Washer, Rubber pad | 13 mm wrench, PH2 screwdriver | 1 Rubber pad
2 × Base bolt, Base, Foot screw, Washer | 13 mm wrench, PH2 screwdriver | 1 Washer
2 × Base bolt, Base, Foot screw | 13 mm wrench, PH2 screwdriver | 1 Pan screw
Base bolt | 13 mm wrench | 1 Hex bolt
6 × Casing bolt, Casing, Impeller locknut, Impeller, Shaft key, Mechanical seal, 4 × Motor bolt, Motor | 13 mm wrench, Soft mallet, 24 mm socket, Two-jaw puller, Pliers, Seal pick | 1 Motor, 1 Casing gasket, 1 Impeller locknut, 1 Mechanical seal
6 × Casing bolt, Casing, Impeller locknut, Impeller, Shaft key, Mechanical seal, 4 × Motor bolt, Motor, 3 × Cowl screw, Fan cowl, Fan circlip, Cooling fan, 4 × Tie bolt, Rear shield, Rotor, Front shield | 13 mm wrench, Soft mallet, 24 mm socket, Two-jaw puller, Pliers, Seal pick, PH2 screwdriver, Circlip pliers, 8 mm wrench | 1 End shield, 1 Casing gasket, 1 Impeller locknut, 1 Mechanical seal
6 × Casing bolt, Casing, Impeller locknut, Impeller, Shaft key, Mechanical seal, 4 × Motor bolt, Motor, 3 × Cowl screw, Fan cowl, Fan circlip, Cooling fan, 4 × Tie bolt, Rear shield, Rotor, Front shield, Terminal box, Stator | 13 mm wrench, Soft mallet, 24 mm socket, Two-jaw puller, Pliers, Seal pick, PH2 screwdriver, Circlip pliers, 8 mm wrench | 1 Stator, 1 Casing gasket, 1 Impeller locknut, 1 Mechanical seal
6 × Casing bolt, Casing, Impeller locknut, Impeller, Shaft key, Mechanical seal, 4 × Motor bolt, Motor, 3 × Cowl screw, Fan cowl, Fan circlip, Cooling fan, 4 × Tie bolt, Rear shield, Rotor, Front shield, Terminal box, Stator, Windings, Finned frame | 13 mm wrench, Soft mallet, 24 mm socket, Two-jaw puller, Pliers, Seal pick, PH2 screwdriver, Circlip pliers, 8 mm wrench, Press | 1 Finned frame, 1 Casing gasket, 1 Impeller locknut, 1 Mechanical seal
6 × Casing bolt, Casing, Impeller locknut, Impeller, Shaft key, Mechanical seal, 4 × Motor bolt, Motor, 3 × Cowl screw, Fan cowl, Fan circlip, Cooling fan, 4 × Tie bolt, Rear shield, Rotor, Front shield, Terminal box, Stator, Windings | 13 mm wrench, Soft mallet, 24 mm socket, Two-jaw puller, Pliers, Seal pick, PH2 screwdriver, Circlip pliers, 8 mm wrench, Press | 1 Windings, 1 Casing gasket, 1 Impeller locknut, 1 Mechanical seal
6 × Casing bolt, Casing, Impeller locknut, Impeller, Shaft key, Mechanical seal, 4 × Motor bolt, Motor, Terminal box | 13 mm wrench, Soft mallet, 24 mm socket, Two-jaw puller, Pliers, Seal pick, PH2 screwdriver | 1 Terminal box, 1 Casing gasket, 1 Impeller locknut, 1 Mechanical seal
6 × Casing bolt, Casing, Impeller locknut, Impeller, Shaft key, Mechanical seal, 4 × Motor bolt, Motor, 4 × Lid screw, Lid, Lid gasket, Box | 13 mm wrench, Soft mallet, 24 mm socket, Two-jaw puller, Pliers, Seal pick, PH2 screwdriver | 1 Box, 1 Casing gasket, 1 Lid gasket, 1 Impeller locknut, 1 Mechanical seal
6 × Casing bolt, Casing, Impeller locknut, Impeller, Shaft key, Mechanical seal, 4 × Motor bolt, Motor, 4 × Lid screw, Lid, Lid gasket | 13 mm wrench, Soft mallet, 24 mm socket, Two-jaw puller, Pliers, Seal pick, PH2 screwdriver | 1 Lid gasket, 1 Casing gasket, 1 Impeller locknut, 1 Mechanical seal
6 × Casing bolt, Casing, Impeller locknut, Impeller, Shaft key, Mechanical seal, 4 × Motor bolt, Motor, 4 × Lid screw, Lid | 13 mm wrench, Soft mallet, 24 mm socket, Two-jaw puller, Pliers, Seal pick, PH2 screwdriver | 1 Lid, 1 Casing gasket, 1 Lid gasket, 1 Impeller locknut, 1 Mechanical seal
6 × Casing bolt, Casing, Impeller locknut, Impeller, Shaft key, Mechanical seal, 4 × Motor bolt, Motor, Lid screw | 13 mm wrench, Soft mallet, 24 mm socket, Two-jaw puller, Pliers, Seal pick, PH2 screwdriver | 1 Pan screw, 1 Casing gasket, 1 Impeller locknut, 1 Mechanical seal
6 × Casing bolt, Casing, Impeller locknut, Impeller, Shaft key, Mechanical seal, 4 × Motor bolt, Motor, 3 × Cowl screw, Fan cowl, Fan circlip, Cooling fan, 4 × Tie bolt, Rear shield, Rotor | 13 mm wrench, Soft mallet, 24 mm socket, Two-jaw puller, Pliers, Seal pick, PH2 screwdriver, Circlip pliers, 8 mm wrench | 1 Rotor, 1 Casing gasket, 1 Impeller locknut, 1 Mechanical seal
6 × Casing bolt, Casing, Impeller locknut, Impeller, Shaft key, Mechanical seal, 4 × Motor bolt, Motor, 3 × Cowl screw, Fan cowl, Fan circlip, Cooling fan, 4 × Tie bolt, Rear shield, Rotor, Bearing circlip | 13 mm wrench, Soft mallet, 24 mm socket, Two-jaw puller, Pliers, Seal pick, PH2 screwdriver, Circlip pliers, 8 mm wrench | 1 Circlip, 1 Casing gasket, 1 Impeller locknut, 1 Mechanical seal
6 × Casing bolt, Casing, Impeller locknut, Impeller, Shaft key, Mechanical seal, 4 × Motor bolt, Motor, 3 × Cowl screw, Fan cowl, Fan circlip, Cooling fan, 4 × Tie bolt, Rear shield, Rotor, Bearing circlip, Front bearing | 13 mm wrench, Soft mallet, 24 mm socket, Two-jaw puller, Pliers, Seal pick, PH2 screwdriver, Circlip pliers, 8 mm wrench, Bearing puller | 1 Ball bearing, 1 Casing gasket, 1 Impeller locknut, 1 Mechanical seal
6 × Casing bolt, Casing, Impeller locknut, Impeller, Shaft key, Mechanical seal, 4 × Motor bolt, Motor, 3 × Cowl screw, Fan cowl, Fan circlip, Cooling fan, 4 × Tie bolt, Rear shield, Rotor, Bearing circlip, Front bearing, Rear bearing, Shaft and core | 13 mm wrench, Soft mallet, 24 mm socket, Two-jaw puller, Pliers, Seal pick, PH2 screwdriver, Circlip pliers, 8 mm wrench, Bearing puller | 1 Shaft and core, 1 Casing gasket, 1 Impeller locknut, 1 Mechanical seal
6 × Casing bolt, Casing, Impeller locknut, Impeller, Shaft key, Mechanical seal, 4 × Motor bolt, Motor, 3 × Cowl screw, Fan cowl, Fan circlip, Cooling fan, 4 × Tie bolt, Rear shield, Rotor, Rear bearing | 13 mm wrench, Soft mallet, 24 mm socket, Two-jaw puller, Pliers, Seal pick, PH2 screwdriver, Circlip pliers, 8 mm wrench, Bearing puller | 1 Ball bearing, 1 Casing gasket, 1 Impeller locknut, 1 Mechanical seal
6 × Casing bolt, Casing, Impeller locknut, Impeller, Shaft key, Mechanical seal, 4 × Motor bolt, Motor, 3 × Cowl screw, Fan cowl, Fan circlip, Cooling fan, 4 × Tie bolt, Rear shield | 13 mm wrench, Soft mallet, 24 mm socket, Two-jaw puller, Pliers, Seal pick, PH2 screwdriver, Circlip pliers, 8 mm wrench | 1 End shield, 1 Casing gasket, 1 Impeller locknut, 1 Mechanical seal
6 × Casing bolt, Casing, Impeller locknut, Impeller, Shaft key, Mechanical seal, 4 × Motor bolt, Motor, 3 × Cowl screw, Fan cowl, Fan circlip, Cooling fan, Tie bolt | 13 mm wrench, Soft mallet, 24 mm socket, Two-jaw puller, Pliers, Seal pick, PH2 screwdriver, Circlip pliers, 8 mm wrench | 1 Tie bolt, 1 Casing gasket, 1 Impeller locknut, 1 Mechanical seal
6 × Casing bolt, Casing, Impeller locknut, Impeller, Shaft key, Mechanical seal, 4 × Motor bolt, Motor, 3 × Cowl screw, Fan cowl, Fan circlip, Cooling fan | 13 mm wrench, Soft mallet, 24 mm socket, Two-jaw puller, Pliers, Seal pick, PH2 screwdriver, Circlip pliers | 1 Cooling fan, 1 Casing gasket, 1 Impeller locknut, 1 Mechanical seal
6 × Casing bolt, Casing, Impeller locknut, Impeller, Shaft key, Mechanical seal, 4 × Motor bolt, Motor, 3 × Cowl screw, Fan cowl, Fan circlip | 13 mm wrench, Soft mallet, 24 mm socket, Two-jaw puller, Pliers, Seal pick, PH2 screwdriver, Circlip pliers | 1 Circlip, 1 Casing gasket, 1 Impeller locknut, 1 Mechanical seal
6 × Casing bolt, Casing, Impeller locknut, Impeller, Shaft key, Mechanical seal, 4 × Motor bolt, Motor, 3 × Cowl screw, Fan cowl | 13 mm wrench, Soft mallet, 24 mm socket, Two-jaw puller, Pliers, Seal pick, PH2 screwdriver | 1 Fan cowl, 1 Casing gasket, 1 Impeller locknut, 1 Mechanical seal
6 × Casing bolt, Casing, Impeller locknut, Impeller, Shaft key, Mechanical seal, 4 × Motor bolt, Motor, Cowl screw | 13 mm wrench, Soft mallet, 24 mm socket, Two-jaw puller, Pliers, Seal pick, PH2 screwdriver | 1 Pan screw, 1 Casing gasket, 1 Impeller locknut, 1 Mechanical seal
