// Who may do what.
import server/verbs
import ./roles { technician_rank }

// A technician or a manager.
pub type Technical = verbs.HasRole<Text, technician_rank>
