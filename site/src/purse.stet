// The purse, with the price of whatever is about to be built, and the accounts that it opens.
import fields
import extra/data_table
import ./hand { Quote }
import ./report { Report, describe_profit }
import ./rules/books { Year }

pub view Purse(report: Report, quote: Quote?) {
  var is_open = false

  <section class="panel purse" aria-label="The purse">
    <div>
      <p class="pence" class.short={report.purse < 0}>
        <strong>{report.purse.with_commas()}</strong>" pence"
      </p>
      if quote is some(offer) {
        <p class="price" class.short={offer.is_too_dear}>
          "This {offer.tool.name} costs {offer.price.with_commas()}"
        </p>
      }
    </div>
    <button aria-expanded={@is_open} on.click={@is_open = not @is_open}>"Accounts"</button>
  </section>
  if @is_open { <Accounts report={report}/> }
}

table Heading | title: Str {
  opening     | "Opening purse"
  sales       | "Sales"
  wages       | "Wages"
  forfeits    | "Forfeits"
  building    | "Building"
  closing     | "Closing purse"
  profit      | "Profit"
}

fn Heading.figure(self, year: Year) -> Text {
  pence = match self {
    :opening => year.opening
    :sales => year.sales
    :wages => year.wages
    :forfeits => year.forfeits
    :building => year.building
    :closing => year.closing()
    :profit => year.profit()
  }

  pence.with_commas()
}

data Line { title: Text, this_year: Text, last_year: Text }
Line is fields.Fields

fn columns_for(report: Report) -> List<data_table.Column> {
  var columns: List<data_table.Column> = [
    data_table.column("title", "Pence", sortable: false),
    year_column("this_year", "Year {report.this_year.number} so far"),
  ]

  if report.last_year is some(year) { columns.push(year_column("last_year", "Year {year.number}")) }
  columns
}

fn year_column(field: Str, label: Str) -> data_table.Column {
  data_table.column(field, label, sortable: false, numeric: true)
}

view Accounts(report: Report) {
  live lines = Heading.all.map(heading => Line {
    title: heading.title,
    this_year: heading.figure(report.this_year),
    last_year: report.last_year.map(year => heading.figure(year)) else "",
  })

  live sheet = data_table.table(@lines, line => line.title, columns_for(report))

  <section class="panel accounts">
    <data_table.Table table={@sheet} label="The accounts" cards={false}/>
    if report.best_year is some(best) {
      <p class="best">"Best: year {best.number}, with {describe_profit(best)}."</p>
    }
  </section>
}
