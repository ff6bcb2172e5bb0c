// The species only changes how the wood looks. A ring is pale where it grew in spring and dark
// where it grew in summer, and `heart` is the share of the radius that has turned to heartwood.
pub table Species | label: Str | spring: Int | summer: Int | sap: Int | bark: Int | heart: F64
    | rings: Int {
  larch  | "Larch"  | 0xe6b273 | 0xa9592a | 0xf3dcaa | 0x5d3c2b | 0.85 | 34
  walnut | "Walnut" | 0xa87c56 | 0x543624 | 0xe0c79c | 0x4a3f36 | 0.88 | 30
  oak    | "Oak"    | 0xd6b07a | 0x9a6f3f | 0xeedcb4 | 0x54483a | 0.90 | 40
  cherry | "Cherry" | 0xd48e5c | 0x9c512f | 0xf0d5a6 | 0x4f342e | 0.87 | 32
  pine   | "Pine"   | 0xefcb8c | 0xbd7c3c | 0xf7e6bb | 0x694530 | 0.62 | 28
}

pub fn species_of(number: Int) -> Species { Species.all[(number - 1).floor_mod(Species.all.size)] }
