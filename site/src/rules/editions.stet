// The rules have changed between releases. Each entry keeps the edition that it was made under, and
// is always read by that, so that a saved season opens as it was.

// These are in order, and each is named for a rule that it brought in.
// - `adds_up_gains`: the 1% that a lot may gain is for all its weighings together.
// - `needs_reasons`: a cancellation, a corrected sale or a change of allowances has to be signed.
// - `checks_husk`: a hulling can lose too little.
// - `rounds_gains`: a gain is rounded up at every weighing.
// - `sees_names`: an unusual space, or a character that doesn't show, doesn't make another name.
pub table Edition | adds_up_gains: Bool | needs_reasons: Bool | checks_husk: Bool
    | rounds_gains: Bool | sees_names: Bool {
  original       | false | false | false | true  | false
  summed_gains   | true  | false | false | true  | false
  signed_changes | true  | true  | true  | true  | false
  exact_gains    | true  | true  | true  | false | true
}

pub const current = Edition.exact_gains

pub fn Edition.is_before(self, other: Edition) -> Bool { Int(self) < Int(other) }
