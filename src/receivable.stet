// What clients owe in one run.
import ./billing { Charge }
import ./calendar { Day }
import ./money { Euros }

// A sum that's paid all at once or not at all: a whole invoice, or a portion of an open one that a
// promise splits. `paid` is none if the client never pays, and may be after the forecast's end.
pub data Receivable { origin: Origin, total: Euros, due: Day, paid: Day? }

// Each Int is a position: in the plan's open invoices, or in the run's jobs.
pub type Origin = open(invoice: Int, portion: Portion) | work(job: Int, charge: Charge)

// A promise splits its invoice into a portion for each part, and one for any rest.
pub type Portion = whole | part(Int) | unpromised

// Whether this is all or some of the plan's open invoice at this position.
pub fn Receivable.is_portion_of(self, position: Int) -> Bool {
  @origin is :open(invoice, _) and invoice == position
}

pub spec fn portions_of(receivables: [Receivable], position: Int) -> [Receivable] {
  receivables.filter(receivable => receivable.is_portion_of(position))
}
