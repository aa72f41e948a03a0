// The panels in the window's corners.
import ./report { Due, Report, Stock, outlook_days }
import ./subject { Card }

pub view Masthead(report: Report) {
  <header class="panel masthead">
    <h1>"Straw Before They Ask"</h1>
    <p class="premise">
      "The barns never order, and the merchant has promised that none will run out."
    </p>
    <p class="date">"Day {report.day}, {report.season.title}"</p>
    <p class="promise" class.broken={report.is_promise_broken}>{report.promise}</p>
  </header>
}

pub view Stocktake(stock: Stock, paces_per_bale: F64?) {
  <section class="panel stock" aria-label="Where the bales are">
    <dl>
      <Entry label="In stacks" bales={stock.in_stacks}/>
      <Entry label="On wagons" bales={stock.on_wagons}/>
      <Entry label="In barns" bales={stock.in_barns}/>
      <Entry label="Used" bales={stock.used}/>
      <Entry label="Bales in all" bales={stock.baled}/>
    </dl>
    if paces_per_bale is some(paces) {
      <p class="thrift"><strong>{paces.to_fixed(1)}</strong>" paces driven per bale"</p>
    }
  </section>
}

view Entry(label: Str, bales: Int) {
  <div><dt>{label}</dt><dd>{bales.with_commas()}</dd></div>
}

// The dispatcher's forecast, with a column of barns for each day to come.
pub view Outlook(report: Report) {
  tallest = max(report.outlook.map(due => due.urgent + due.top_ups + due.others).max() else 0, 40)

  <section class="panel outlook">
    <h2>"When barns will be empty"</h2>
    <div class="days" aria-hidden="true">
      for day, due in report.outlook key day { <Column due={due} tallest={tallest}/> }
    </div>
    <p class="axis"><span>"today"</span><span>"in {outlook_days} days"</span></p>
    <p class="key">
      <span class="urgent">"{report.urgent} urgent"</span>
      <span class="top_up">"{report.top_ups} to top up early"</span>
    </p>
  </section>
}

view Column(due: Due, tallest: Int) {
  <div>
    <i style.height="{due.others * 100 / tallest}%"></i>
    <i class="top_up" style.height="{due.top_ups * 100 / tallest}%"></i>
    <i class="urgent" style.height="{due.urgent * 100 / tallest}%"></i>
  </div>
}

pub view Details(card: Card) {
  <aside class="panel details">
    <h2>{card.title}</h2>
    for k, line in card.lines key k { <p>{line}</p> }
    <ol class="key" aria-label="Stops ahead">
      for call in card.calls {
        <li><span class={call.purpose.name}>{call.farm}</span></li>
      }
    </ol>
  </aside>
}
