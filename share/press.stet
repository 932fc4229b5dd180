// A random number by which the page tells one try at a change from another, after a lost reply.
// site/src/lost_replies.stet says how.
//
// Each mutation that can be undone takes one, even if it has no use for it, since that keeps Stet
// from taking a new press for an old one. A new entry takes its form's, as `form_id`.
pub type Press = Int
