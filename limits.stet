// Positions have 32 bits, so a join can't have more than some billions of shelves, requests or
// loose lines. That many take tens of gigabytes.
pub fn outgrown() -> never { panic("the join has outgrown its 32-bit positions") }
