// The rules have changed between releases. An entry is always read by those that it was made under,
// so that a saved season opens as it was.

// - In the first edition, a hulling couldn't lose too little and a change needed no reason.
// - Until the third, an unusual space or a character that doesn't show made another name, and a
//   gain was rounded up at every weighing.
pub type Edition = first | second | third

pub const current = Edition.third
