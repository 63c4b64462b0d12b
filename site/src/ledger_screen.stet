// The animator's books.
import locale
import extra/data_table { DataTable, FilterOption, column }
import ../../share/prices { Usd }
import ../../src/ledger { Row, Standing }
import ./layout { Shell }
import ./money { dollars }

view LedgerScreen() at "/ledger" in Shell {
  live rows = await Server.ledger.rows()
  live standings =
    Standing.all.map(it => FilterOption { value: it.name, label: standing_title(it) })
  live columns = [
    column("title", "Loop", cell_class: "wrap"),
    column("client", "Client"),
    column("placed", "Ordered"),
    column("standing", "Status", options: @standings),
    column("redo_charges", "Redos"),
    column("total", "Total"),
    column("paid", "Paid"),
    column("left", "Left to pay"),
  ]
  live table = data_table.table(@rows, row => row.id, @columns, default_sort: "-placed")

  <title>"Ledger"</title>
  <header>
    <hgroup><h1>"Ledger"</h1><p>"Every commission, and what has been paid for it."</p></hgroup>
  </header>
  <dl class="stats">
    <div><dt>"Finished work"</dt><dd>{dollars(@rows.sum(row => row.earned))}</dd></div>
    <div><dt>"Of which redos"</dt><dd>{dollars(@rows.sum(row => row.redo_charges))}</dd></div>
    <div><dt>"Received"</dt><dd>{dollars(@rows.sum(row => row.paid))}</dd></div>
    <div><dt>"Finished but unpaid"</dt><dd>{dollars(@rows.sum(unpaid))}</dd></div>
  </dl>
  <DataTable table={@table} label="Commissions" empty="Nobody has ordered a loop yet.">
    view cell(row, field) {
      match field {
        "title" => <a class="row-link" href="/commissions/{row.id}">{row.title}</a>
        "client" => "{row.client}"
        "placed" => if locale.local_date(row.placed) is some(day) { "{locale.date(day)}" }
        "standing" => "{standing_title(row.standing)}"
        "redo_charges" => "{dollars(row.redo_charges)}"
        "total" => "{dollars(row.total)}"
        "paid" => "{dollars(row.paid)}"
        else => "{dollars(row.left)}"
      }
    }
  </DataTable>
}

// One client's payment in advance doesn't make up for what another owes.
fn unpaid(row: Row) -> Usd { max(0, row.earned - row.paid) }

table standing_title(standing: Standing) -> Str {
  :new       => "New order"
  :under_way => "Under way"
  :complete  => "Complete"
  :declined  => "Declined"
  :canceled  => "Canceled"
}
