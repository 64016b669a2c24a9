// Asking who is making a change, and why.
import unicode
import ../rules/amounts { Words }
import ../rules/lots { Reason }
import ./frame { FormDialog }

// A form that ends with a name and a reason, and is sent only once it has both.
pub view SignedForm(
  title: Str,
  intro: Str,
  accept: Str,
  decline: Str = "Cancel",
  on.sign: Reason,
  children: view() = view() {},
) {
  var signature = Signature {}
  var problem: Text? = none

  <FormDialog
    title={title}
    intro={intro}
    accept={accept}
    decline={decline}
    problem={@problem}
    on.submit={if @signature.reason(edit @problem) is some(reason) { on.sign(reason) }}
  >
    children()
    <SignatureFields signature={edit @signature}/>
  </FormDialog>
}

// What has been typed so far. A form that has other things to check first keeps one of its own.
pub data Signature { by: Text = "", text: Text = "" }

// If either field is blank, this says so in `problem` and returns none.
pub fn Signature.reason(self, edit problem: Text?) -> Reason? {
  (some(by), some(text)) = (Words.of(unicode.trim(@by)), Words.of(unicode.trim(@text))) else {
    problem = "Say what happened, and give your name."
    return none
  }

  Reason { by, text }
}

pub view SignatureFields(edit signature: Signature, autofocus: Bool = true) {
  <label>
    "What happened"
    <textarea autofocus={autofocus} rows="2" value={edit @signature.text}></textarea>
  </label>
  <label>"Your name" <input autocomplete="name" value={edit @signature.by}/></label>
}
