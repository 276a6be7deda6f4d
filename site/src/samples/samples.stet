import ../rules/design { Design }
import ./fan { fan }
import ./hub { hub }
import ./own { own }
import ./pump { pump }

// `first_job` is the address of the part that's chosen when the machine is opened.
pub table Sample | label: Str    | first_job: Str {
  pump           | "Pump"        | "motor/rotor/front-bearing"
  hub            | "Bicycle hub" | "freehub/inner-bearing"
  fan            | "Fan"         | "motor/front-end/bearing"
  own            | "Your own"    | "wheel"
}

pub fn Sample.design(self) -> Design {
  match self {
    :pump => pump()
    :hub => hub()
    :fan => fan()
    :own => own()
  }
}
