// Positions have 32 bits, so a join can't have more than some billions of shelves, requests,
// loose lines or holds on a line. That many take tens of gigabytes.
pub fn outgrown() -> never { panic("the join has outgrown its 32-bit positions") }
