// Who may do what. Anyone may read the dictionary, and a route that needs more takes one of these
// callers.
import json { Json }
import server/http
import server/verbs

// Each role may do all that the ones before it may. A role is saved as its position in this list.
pub type Role = reader | contributor | editor | admin
pub Role is Json

pub fn Role.is_held_by(self, saved_role: Int) -> Bool { saved_role >= Int(self) }

pub type Contributor = verbs.HasRole<Text, 1>
pub type Editor = verbs.HasRole<Text, 2>
pub type Admin = http.Staff<Text>

expect Int(Role.contributor) == 1 and Int(Role.editor) == 2
