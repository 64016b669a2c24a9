// The form for selling a graded lot, which shows each farmer's payment before it's recorded.
// For a lot that has been sold, it corrects the sale.
import locale
import unicode
import ../books
import ../desk
import ../parts/figures { kg, per_kilo, pesos }
import ../parts/share_table { ShareTable }
import ../rules/amounts { Words, read_pesos }
import ../rules/balances { ahead_after }
import ../rules/lots { Lot }
import ../rules/shares { FarmId, Shares }
import ./frame { FormDialog, PesosField, not_pesos }
import ./signing { Signature, SignatureFields }

pub view SellForm(lot: Lot) {
  var buyer = Text(lot.sale()?.buyer else "")
  var typed = lot.sale().map(sale => "{sale.proceeds}") else ""
  var signature = Signature {}
  var problem: Text? = none

  live is_sold = lot.stage == :sold
  live proceeds = read_pesos(@typed)
  live payments = @proceeds.map(amount => lot.coffee.dry.divide(amount))

  fn submit() {
    amount = copy @proceeds else {
      @problem = not_pesos
      return
    }

    name = Words.of(unicode.trim(@buyer)) else {
      @problem = "Say who bought it."
      return
    }

    if lot.sale() is some(sale) {
      if sale.buyer == name and sale.proceeds == amount { return desk.finish_unchanged() }
      reason = @signature.reason(edit @problem) else return
      if not books.record(:correct_sale(lot.id, name, amount), reason: reason) { return }
    } else if not books.record(:sell(lot.id, name, amount)) {
      return
    }

    desk.finish("Lot {lot.tag} sold for {pesos(amount)}.")
  }

  <FormDialog
    title={if @is_sold { "Correct the sale of lot {lot.tag}" } else { "Sell lot {lot.tag}" }}
    intro={intro_for(lot)}
    accept="Record the sale"
    problem={@problem}
    on.submit={submit()}
  >
    <div class="fields">
      <label>"Buyer" <input autofocus value={edit @buyer}/></label>
      <PesosField label="Proceeds" typed={edit @typed}/>
    </div>
    if @is_sold {
      if @payments is some(paid) { <WhoIsAhead lot={lot} payments={paid}/> }
      <SignatureFields signature={edit @signature} autofocus={false}/>
    }
    <ShareTable dry={lot.coffee.dry} payments={@payments}/>
    if @payments is some(paid) {
      <p class="preview" role="status">
        "The payments add up to "
        <strong>{pesos(paid.total)}</strong>
        ", which is {pesos(per_kilo(paid.total, lot.coffee.weight))} a kilo."
      </p>
    }
  </FormDialog>
}

view WhoIsAhead(lot: Lot, payments: Shares) {
  live farmers = by_name(ahead_after(books.season, lot, payments))

  if not @farmers.is_empty() {
    <div class="alert warning ahead" role="status">
      <div>
        "What's been paid stays as it is, so this would come out of their later earnings."
        <ul>
          for (name, amount) in @farmers key name {
            <li>"{name} would be {pesos(amount)} ahead."</li>
          }
        </ul>
      </div>
    </div>
  }
}

fn by_name(amounts: Map<FarmId, Int>) -> List<(Text, Int)> {
  var named = amounts.map((farm, amount) => (books.season.name_of(farm), amount))
  locale.sort_by(edit named, ((name, _)) => name)
  named
}

fn intro_for(lot: Lot) -> Text {
  if lot.stage == :sold {
    return "These payments take the place of the earlier ones on every statement."
  }

  "This sells all {kg(lot.coffee.weight)}. To sell a part, split the lot first."
}
