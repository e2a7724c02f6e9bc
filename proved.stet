// The proofs that don't fit in one call's own claims. Users can't import this module.
//
// Each list under "What's proved" in README.md has a part in proved/. There, each of the list's
// lines has a heading of the same name, with its proofs or else with where they are.

part proved/sequences, proved/verdicts, proved/saving, proved/memory, proved/coverage

import bytes
import json
import ./nonempty { Group, NonEmpty, Verdict, problems_of }

// The verdict that the proofs are about.
pub type Checked = Verdict<Int, Text>

// The failure of a function that a proof passes in.
pub data Refused {}
