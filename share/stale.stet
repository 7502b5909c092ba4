// A press is stale if what the person saw is no longer what's saved. It then saves nothing and says
// so, and works once they've been shown the change. NOTES.md lists what makes each press stale.
//
// The page sends what was `seen` along with the press, and the server refuses it if that differs
// from what's saved. For a form or a person, `check_is_as_seen` does that, and `changes_since` puts
// the difference into words. The claims say the same with the spec function `is_as_seen`, which is
// kept apart from the check.
//
// A form or a person can be changed and changed back, and would then look as they were seen. So
// each has a `decision_count`, which is part of what's seen, and which every decision adds to.
import calls { CallError }

// Stet's own `check_unchanged` and `Edit.over` give their refusals this code too.
pub const code = "changed_elsewhere"

pub fn is_stale(refusal: CallError) -> Bool { refusal.code == code }
