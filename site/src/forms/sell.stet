// The form for selling a graded lot, which shows each farmer's payment before it's recorded.
import unicode
import ../books
import ../desk
import ../parts/figures { kg, per_kilo, pesos }
import ../parts/share_table { ShareTable }
import ../rules/amounts { Proceeds, Words }
import ../rules/lots { Lot }
import ./frame { FormDialog }

pub view SellForm(lot: Lot) {
  var buyer = ""
  var proceeds: Proceeds? = none
  var problem: Text? = none

  live payments = @proceeds.map(amount => lot.coffee.dry.divide(amount))

  fn submit() {
    amount = copy @proceeds else return
    name = Words.of(unicode.trim(@buyer)) else {
      @problem = "Say who bought it."
      return
    }

    if not books.record([:sell(lot.id, name, amount)]) { return }
    desk.finish("Lot {lot.tag} sold for {pesos(amount)}.")
  }

  <FormDialog
    title="Sell lot {lot.tag}"
    intro="This sells all {kg(lot.coffee.weight)}. To sell a part, split the lot first."
    accept="Record the sale"
    problem={@problem}
    on.submit={submit()}
  >
    <div class="fields">
      <label>"Buyer" <input autofocus value={edit @buyer}/></label>
      <label>
        "Proceeds"
        <span class="input">
          <input
            aria-label="Proceeds"
            inputmode="numeric"
            autocomplete="off"
            required
            value={edit @proceeds}
          />
          <span>"pesos"</span>
        </span>
      </label>
    </div>
    <ShareTable dry={lot.coffee.dry} payments={@payments}/>
    if @payments is some(paid) {
      <p class="preview" role="status">
        "The payments add up to "
        <strong>{pesos(paid.total)}</strong>
        ", which is {pesos(per_kilo(paid.total, lot.coffee.weight))} a kilo."
      </p>
    }
  </FormDialog>
}
