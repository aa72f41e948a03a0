// The purse, with the price of whatever is about to be built.
import ./hand { Quote }
import ./report { Report }

pub view Purse(report: Report, quote: Quote?) {
  <section class="panel purse" aria-label="The purse">
    <div>
      <p class="pence" class.short={report.purse < 0}>
        <strong>{report.purse.with_commas()}</strong>" pence"
      </p>
      if quote is some(offer) {
        <p class="price" class.short={offer.is_too_dear}>
          "This {offer.tool.name} costs {offer.price.with_commas()}"
        </p>
      }
    </div>
  </section>
}
