4 × Guard clip, Front guard | Flat screwdriver | 1 Front guard
Guard clip | Flat screwdriver | 1 Guard clip
4 × Guard clip, Front guard, Spinner | Flat screwdriver, Strap wrench | 1 Spinner
4 × Guard clip, Front guard, Spinner, Blades | Flat screwdriver, Strap wrench | 1 Blades
4 × Guard clip, Front guard, Spinner, Blades, Guard nut | Flat screwdriver, Strap wrench | 1 Guard nut
4 × Guard clip, Front guard, Spinner, Blades, Guard nut, Rear guard | Flat screwdriver, Strap wrench | 1 Rear guard
4 × Guard clip, Front guard, Spinner, Blades, Guard nut, Rear guard, Nose screw | Flat screwdriver, Strap wrench, PH2 screwdriver | 1 Pan screw
4 × Guard clip, Front guard, Spinner, Blades, Guard nut, Rear guard, 4 × Nose screw, Stand, Swing knob, Cowl screw, Cowl, Motor, Nose plate | Flat screwdriver, Strap wrench, PH2 screwdriver, 5 mm hex key, Pliers | 1 Nose plate
Stand | 5 mm hex key | 1 Stand
4 × Foot screw, 4 × Rubber foot, Column and base | PH2 screwdriver | 1 Column and base
4 × Foot screw, Rubber foot | PH2 screwdriver | 1 Rubber foot
Foot screw | PH2 screwdriver | 1 Pan screw
4 × Guard clip, Front guard, Spinner, Blades, Guard nut, Rear guard, 4 × Nose screw, Swing knob, Cowl screw, Cowl, Motor | Flat screwdriver, Strap wrench, PH2 screwdriver, Pliers | 1 Motor
4 × Guard clip, Front guard, Spinner, Blades, Guard nut, Rear guard, 4 × Nose screw, Swing knob, Cowl screw, Cowl, Motor, Through screw | Flat screwdriver, Strap wrench, PH2 screwdriver, Pliers | 1 Through screw
4 × Guard clip, Front guard, Spinner, Blades, Guard nut, Rear guard, 4 × Nose screw, Swing knob, Cowl screw, Cowl, Motor, 2 × Through screw, Front end | Flat screwdriver, Strap wrench, PH2 screwdriver, Pliers, Soft mallet | 1 Motor end
4 × Guard clip, Front guard, Spinner, Blades, Guard nut, Rear guard, 4 × Nose screw, Swing knob, Cowl screw, Cowl, Motor, 2 × Through screw, Front end, Felt seal | Flat screwdriver, Strap wrench, PH2 screwdriver, Pliers, Soft mallet, Seal pick | 1 Felt seal
4 × Guard clip, Front guard, Spinner, Blades, Guard nut, Rear guard, 4 × Nose screw, Swing knob, Cowl screw, Cowl, Motor, 2 × Through screw, Front end, Felt seal, Ball bearing | Flat screwdriver, Strap wrench, PH2 screwdriver, Pliers, Soft mallet, Seal pick, Bearing puller | 1 Ball bearing, 1 Felt seal
4 × Guard clip, Front guard, Spinner, Blades, Guard nut, Rear guard, 4 × Nose screw, Swing knob, Cowl screw, Cowl, Motor, 2 × Through screw, Front end, Felt seal, Ball bearing, End bracket | Flat screwdriver, Strap wrench, PH2 screwdriver, Pliers, Soft mallet, Seal pick, Bearing puller | 1 End bracket, 1 Felt seal
4 × Guard clip, Front guard, Spinner, Blades, Guard nut, Rear guard, 4 × Nose screw, Swing knob, Cowl screw, Cowl, Motor, 2 × Through screw, Front end, Rotor | Flat screwdriver, Strap wrench, PH2 screwdriver, Pliers, Soft mallet | 1 Rotor
4 × Guard clip, Front guard, Spinner, Blades, Guard nut, Rear guard, 4 × Nose screw, Swing knob, Cowl screw, Cowl, Motor, 2 × Through screw, Front end, Rotor, Stator | Flat screwdriver, Strap wrench, PH2 screwdriver, Pliers, Soft mallet | 1 Stator
4 × Guard clip, Front guard, Spinner, Blades, Guard nut, Rear guard, 4 × Nose screw, Swing knob, Cowl screw, Cowl, Motor, 2 × Through screw, Gearbox, Rear end | Flat screwdriver, Strap wrench, PH2 screwdriver, Pliers, 3 mm hex key, Soft mallet | 1 Motor end
4 × Guard clip, Front guard, Spinner, Blades, Guard nut, Rear guard, 4 × Nose screw, Swing knob, Cowl screw, Cowl, Motor, 2 × Through screw, Gearbox, Rear end, Felt seal | Flat screwdriver, Strap wrench, PH2 screwdriver, Pliers, 3 mm hex key, Soft mallet, Seal pick | 1 Felt seal
4 × Guard clip, Front guard, Spinner, Blades, Guard nut, Rear guard, 4 × Nose screw, Swing knob, Cowl screw, Cowl, Motor, 2 × Through screw, Gearbox, Rear end, Felt seal, Ball bearing | Flat screwdriver, Strap wrench, PH2 screwdriver, Pliers, 3 mm hex key, Soft mallet, Seal pick, Bearing puller | 1 Ball bearing, 1 Felt seal
4 × Guard clip, Front guard, Spinner, Blades, Guard nut, Rear guard, 4 × Nose screw, Swing knob, Cowl screw, Cowl, Motor, 2 × Through screw, Gearbox, Rear end, Felt seal, Ball bearing, End bracket | Flat screwdriver, Strap wrench, PH2 screwdriver, Pliers, 3 mm hex key, Soft mallet, Seal pick, Bearing puller | 1 End bracket, 1 Felt seal
4 × Guard clip, Front guard, Spinner, Blades, Guard nut, Rear guard, 4 × Nose screw, Swing knob, Cowl screw, Cowl, Motor, Gearbox | Flat screwdriver, Strap wrench, PH2 screwdriver, Pliers, 3 mm hex key | 1 Gearbox
4 × Guard clip, Front guard, Spinner, Blades, Guard nut, Rear guard, 4 × Nose screw, Swing knob, Cowl screw, Cowl, Motor, 3 × Cover screw, Gear cover, 3 × Planet, Sun gear, Gearbox gasket, Gear case | Flat screwdriver, Strap wrench, PH2 screwdriver, Pliers, Tweezers, Scraper | 1 Gear case, 1 Gearbox gasket
4 × Guard clip, Front guard, Spinner, Blades, Guard nut, Rear guard, 4 × Nose screw, Swing knob, Cowl screw, Cowl, Motor, 3 × Cover screw, Gear cover, 3 × Planet, Sun gear | Flat screwdriver, Strap wrench, PH2 screwdriver, Pliers, Tweezers | 1 Sun gear, 1 Gearbox gasket
4 × Guard clip, Front guard, Spinner, Blades, Guard nut, Rear guard, 4 × Nose screw, Swing knob, Cowl screw, Cowl, Motor, 3 × Cover screw, Gear cover, Planet | Flat screwdriver, Strap wrench, PH2 screwdriver, Pliers, Tweezers | 1 Planet, 1 Gearbox gasket
4 × Guard clip, Front guard, Spinner, Blades, Guard nut, Rear guard, 4 × Nose screw, Swing knob, Cowl screw, Cowl, Motor, 3 × Cover screw, Gear cover, Planet, 2 × Thrust washer, Planet gear, Pin | Flat screwdriver, Strap wrench, PH2 screwdriver, Pliers, Tweezers | 1 Pin, 1 Gearbox gasket
4 × Guard clip, Front guard, Spinner, Blades, Guard nut, Rear guard, 4 × Nose screw, Swing knob, Cowl screw, Cowl, Motor, 3 × Cover screw, Gear cover, Planet, 2 × Thrust washer, Planet gear | Flat screwdriver, Strap wrench, PH2 screwdriver, Pliers, Tweezers | 1 Planet gear, 1 Gearbox gasket
4 × Guard clip, Front guard, Spinner, Blades, Guard nut, Rear guard, 4 × Nose screw, Swing knob, Cowl screw, Cowl, Motor, 3 × Cover screw, Gear cover, Planet, Thrust washer | Flat screwdriver, Strap wrench, PH2 screwdriver, Pliers, Tweezers | 1 Thrust washer, 1 Gearbox gasket
4 × Guard clip, Front guard, Spinner, Blades, Guard nut, Rear guard, 4 × Nose screw, Swing knob, Cowl screw, Cowl, Motor, 3 × Cover screw, Gear cover, Gearbox gasket | Flat screwdriver, Strap wrench, PH2 screwdriver, Pliers, Scraper | 1 Gearbox gasket
4 × Guard clip, Front guard, Spinner, Blades, Guard nut, Rear guard, 4 × Nose screw, Swing knob, Cowl screw, Cowl, Motor, 3 × Cover screw, Gear cover | Flat screwdriver, Strap wrench, PH2 screwdriver, Pliers | 1 Gear cover, 1 Gearbox gasket
4 × Guard clip, Front guard, Spinner, Blades, Guard nut, Rear guard, 4 × Nose screw, Swing knob, Cowl screw, Cowl, Motor, Cover screw | Flat screwdriver, Strap wrench, PH2 screwdriver, Pliers | 1 Pan screw
Swing knob, Cowl screw, Cowl | Pliers, PH2 screwdriver | 1 Cowl
Swing knob | Pliers | 1 Swing knob
Cowl screw | PH2 screwdriver | 1 Pan screw
