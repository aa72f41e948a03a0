// The page: the valley fills the window, and the controls lie over it.
import widgets/dialog
import widgets/toasts
import widgets/tooltips
import ./panels { Stocktake, Details, Masthead, Outlook }
import ./purse { Purse }
import ./stage { Stage }
import ./toolbar { Toolbar }

view Page() {
  <main class="dark" on.keydown={toolbar.press_key(event)}>
    <Stage/>
    if stage.latest is some(report) {
      <Masthead report={report}/>
      <Stocktake stock={report.stock} paces_per_bale={report.paces_per_bale}/>
      <Outlook report={report}/>
    }
    if stage.card is some(card) { <Details card={card}/> }
    <Toolbar has_sight={stage.has_sight}/>
    if stage.latest is some(report) { <Purse report={report} quote={stage.quote}/> }
    <dialog.ConfirmDialog/>
    <tooltips.Tooltips/>
    <toasts.ToastList/>
  </main>
}
