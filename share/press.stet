// Stet takes a call for a repeat if it has the same arguments as one whose reply was lost, and
// gives it that call's answer without running it. So each mutation that can be undone takes one of
// these, which differs from one press to the next, even if the mutation has no use for it.
pub type Press = Int
