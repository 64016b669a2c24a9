// One farmer's statement, which is written to her and made to be printed.
import icons { Icon }
import ../books
import ../desk
import ../parts/figures { kg, pesos }
import ../parts/weight_bar { Slice, WeightBar }
import ../rules/account { Account, account_of }
import ../rules/balances { Balance }
import ../rules/shares { FarmId }
import ./payout_table { PayoutTable }
import ./tables { Sales, Tables }
import ./trail_chart { TrailChart }

pub view Statement(farm: FarmId) {
  live name = books.season.name_of(farm)

  <main class="statement-page">
    <title>"{@name} · Coffee Lot Shares"</title>
    <div class="row controls">
      <a class="button ghost" href="?view=farmers"><Icon name={icons.arrow_left}/>"All farmers"</a>
      <button class="ghost end" on.click={desk.open(:rename(farm, @name))}>
        "Correct the name"
      </button>
      <button class="primary" on.click={Window.print()}><Icon name={icons.printer}/>"Print"</button>
    </div>
    <Paper farm={farm}/>
  </main>
}

// The statements of a payday's farmers, to print in one go.
pub view PaydayStatements(number: Int, farms: [FarmId]) {
  <main class="statement-page">
    <title>"Payday {number}, statements · Coffee Lot Shares"</title>
    <div class="row controls">
      <a class="button ghost" href="?view=paydays&payday={number}">
        <Icon name={icons.arrow_left}/>"Payday {number}"
      </a>
      <button class="primary end" on.click={Window.print()}>
        <Icon name={icons.printer}/>"Print {farms.size.with_noun("statement", "statements")}"
      </button>
    </div>
    for farm in farms key farm { <Paper farm={farm}/> }
  </main>
}

view Paper(farm: FarmId) {
  live account = account_of(books.board, farm)

  <article class="statement card">
    <header>
      <hgroup>
        <p>"Statement · {books.season.journal.title}"</p><h1>{books.season.name_of(farm)}</h1>
      </hgroup>
      <Standing balance={books.balances[Int(farm)]}/>
    </header>
    <PayoutTable farm={farm}/>
    <Sales farm={farm}/>
    <Outcome account={@account}/>
    if @account.dry > 0 { <TrailChart farm={farm}/> }
    <Tables farm={farm}/>
    <footer>
      "Your share of a lot is your part of its dry weight. Each payment is that share of the proceeds, to within a peso, and a lot's payments add up exactly. Weights and shares are shown rounded, so they may not."
    </footer>
  </article>
}

view Standing(balance: Balance) {
  <div class="standing">
    <p class="earned"><span>"Earned so far "</span><strong>{pesos(balance.earned)}</strong></p>
    <p><span>"Paid "</span><strong>{pesos(balance.paid)}</strong></p>
    if balance.ahead > 0 {
      <p class="ahead">
        <span>"Ahead "</span><strong>{pesos(balance.ahead)}</strong>
        <small>" This comes out of your later earnings."</small>
      </p>
    } else {
      <p class="owed"><span>"Owed "</span><strong>{pesos(balance.owed)}</strong></p>
    }
  </div>
}

view Outcome(account: Account) {
  <section class="outcome">
    <p>
      "You delivered "<strong>{kg(account.weight)}</strong>". Without its water, that's "
      <strong>"{kg(account.dry)} of dry coffee"</strong>", and this is where it is now."
    </p>
    <WeightBar
      slices={[
        Slice { fate: :sold, label: "Sold", weight: account.sold },
        Slice { fate: :in_process, label: "In process", weight: account.in_process },
        Slice { fate: :husk, label: "Husk, expected", weight: account.husk },
        Slice { fate: :unexplained, label: "Unexplained", weight: account.unexplained },
      ]}
    />
  </section>
}
