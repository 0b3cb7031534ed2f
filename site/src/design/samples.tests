import ./design { Design, peg }

// A closed box, 8 meters wide and 4 deep.
pub fn box() -> Design {
  Design { outline: [peg(-8, 0), peg(8, 0), peg(8, 8), peg(-8, 8)] }
}
