// Every farmer's totals, with a link to her statement.
import fields
import extra/data_table
import ../books
import ../parts/farm_marks { FarmName }
import ../parts/figures { kg, pesos }
import ../rules/account { Account, account_of }
import ../rules/season { Season }
import ../rules/shares { FarmId }

data Farmer { farm: Int, name: Text, account: Account }
pub Farmer is fields.Fields

const columns: List<data_table.Column> = [
  data_table.column("name", "Farmer"),
  data_table.column("account.weight", "Delivered", searchable: false),
  data_table.column("account.dry", "Dry weight", searchable: false),
  data_table.column("account.in_process", "In process, dry", searchable: false),
  data_table.column("account.sold", "Sold, dry", searchable: false),
  data_table.column("account.earned", "Earned", searchable: false),
]

fn farmers_in(season: Season) -> List<Farmer> {
  season.farms().map(farm => Farmer {
    farm: Int(farm),
    name: season.name_of(farm),
    account: account_of(season.board, farm),
  })
}

pub view FarmersScreen() {
  live everyone = farmers_in(books.season)
  live farmers = @everyone.filter(farmer => farmer.account.weight > 0)

  // These have no totals for the table, but their statements say what was canceled.
  live canceled = @everyone.filter(farmer => farmer.account.weight == 0)
  live table = data_table.table(@farmers, farmer => "{farmer.farm}", columns, default_sort: "name")

  <main class="flow ledger">
    <title>"Farmers · Coffee Lot Shares"</title>
    <header>
      <hgroup>
        <h1>"Farmers"</h1>
        <p>
          "Together they've earned {pesos(@farmers.sum(farmer => farmer.account.earned))}. Open a name for a statement."
        </p>
      </hgroup>
      <data_table.Search table={@table} label="Find a farmer"/>
    </header>
    <div class="card">
      <data_table.Table
        table={@table}
        label="Farmers"
        empty="Farmers appear here with their first delivery."
      >
        view cell(farmer, field) {
          match field {
            "name" => <a class="row-link" href="?view=farmers&farm={farmer.farm}">
              <FarmName farm={FarmId(farmer.farm)}/>
            </a>
            "account.weight" => "{kg(farmer.account.weight)}"
            "account.dry" => "{kg(farmer.account.dry)}"
            "account.in_process" => "{kg(farmer.account.in_process)}"
            "account.sold" => "{kg(farmer.account.sold)}"
            else => <strong>{pesos(farmer.account.earned)}</strong>
          }
        }
      </data_table.Table>
      if @table.page_count > 1 { <data_table.Footer table={@table}/> }
    </div>
    if not @canceled.is_empty() {
      <p class="row muted">
        "With only canceled deliveries:"
        for farmer in @canceled key farmer.farm {
          <a href="?view=farmers&farm={farmer.farm}">{farmer.name}</a>
        }
      </p>
    }
  </main>
}
