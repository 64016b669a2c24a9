// Every farmer's totals, with a link to her statement.
import fields
import extra/data_table
import ../books
import ../parts/farm_marks { FarmName }
import ../parts/figures { kg, pesos }
import ../rules/account { Account, account_of }
import ../rules/balances { Balance, season_total }
import ../rules/names { as_seen }
import ../rules/season { Season }
import ../rules/shares { FarmId }

data Farmer { farm: Int, name: Text, account: Account, balance: Balance, has_payouts: Bool }
pub Farmer is fields.Fields

const columns: List<data_table.Column> = [
  data_table.column("name", "Farmer"),
  data_table.column("account.weight", "Delivered", searchable: false),
  data_table.column("account.dry", "Dry weight", searchable: false),
  data_table.column("account.in_process", "In process, dry", searchable: false),
  data_table.column("account.sold", "Sold, dry", searchable: false),
  data_table.column("balance.earned", "Earned", searchable: false),
  data_table.column("balance.paid", "Paid", searchable: false),
  data_table.column("balance.owed", "Owed", searchable: false),
  data_table.column("balance.ahead", "Ahead", searchable: false),
]

fn farmers_in(season: Season, balances: [Balance]) -> List<Farmer> {
  paid_farms = Set.of(season.payouts.map(payout => payout.farm))
  season.farms().map(farm => Farmer {
    farm: Int(farm),
    name: as_seen(season.name_of(farm)),
    account: account_of(season.board, farm),
    balance: balances[Int(farm)],
    has_payouts: paid_farms.has(farm),
  })
}

fn Farmer.is_listed(self) -> Bool { @account.weight > 0 or @has_payouts }

pub view FarmersScreen() {
  var query = data_table.Query {}

  live everyone = farmers_in(books.season, books.balances)
  live farmers = @everyone.filter(farmer => farmer.is_listed())
  live total = season_total(books.season)

  // These have no totals for the table, but their statements say what was canceled.
  live canceled = @everyone.filter(farmer => not farmer.is_listed())
  live table = data_table.table(
    @farmers,
    farmer => "{farmer.farm}",
    columns,
    query: @query,
    default_sort: "name",
    on.query: @query = data_table.Query { ..value, search: as_seen(value.search) },
  )

  <main class="flow ledger">
    <title>"Farmers · Coffee Lot Shares"</title>
    <header>
      <hgroup>
        <h1>"Farmers"</h1>
        <p>"Together they've earned {pesos(@total.earned)}. Open a name for a statement."</p>
      </hgroup>
      <data_table.Search table={@table} label="Find a farmer"/>
    </header>
    <dl class="stats">
      <div><dt>"Earned"</dt><dd>{pesos(@total.earned)}</dd></div>
      <div><dt>"Paid"</dt><dd>{pesos(@total.paid)}</dd></div>
      <div><dt>"Owed"</dt><dd>{pesos(@total.owed)}</dd></div>
      <div><dt>"Ahead"</dt><dd>{pesos(@total.ahead)}</dd></div>
    </dl>
    <div class="card">
      <data_table.Table
        table={@table}
        label="Farmers"
        empty="Farmers appear here with their first delivery or advance."
      >
        view cell(farmer, field) {
          match field {
            "name" => <a class="row-link" href="?view=farmers&farm={farmer.farm}">
              <FarmName farm={FarmId(farmer.farm)}/>
            </a>
            "account.weight" => "{kg(farmer.account.weight)}"
            "account.dry" => "{kg(farmer.account.dry)}"
            "account.in_process" => "{kg(farmer.account.in_process)}"
            "account.sold" => "{kg(farmer.account.sold)}"
            "balance.earned" => <strong>{pesos(farmer.balance.earned)}</strong>
            "balance.paid" => "{pesos(farmer.balance.paid)}"
            "balance.owed" => "{pesos(farmer.balance.owed)}"
            else => "{pesos(farmer.balance.ahead)}"
          }
        }
      </data_table.Table>
      if @table.page_count > 1 { <data_table.Footer table={@table}/> }
    </div>
    if not @canceled.is_empty() {
      <p class="row muted">
        "With only canceled deliveries:"
        for farmer in @canceled key farmer.farm {
          <a href="?view=farmers&farm={farmer.farm}">{farmer.name}</a>
        }
      </p>
    }
  </main>
}
