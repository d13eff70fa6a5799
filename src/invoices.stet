// What clients owe in one run.
import ./billing { Charge }
import ./calendar { Day }
import ./money { Euros }

// Each Int is a position: in the plan's open invoices, or in the run's jobs.
pub type Origin = open(invoice: Int, portion: Portion) | work(job: Int, charge: Charge)

// A run lists an open invoice with a promise as several: one for each part, and one for any rest.
pub type Portion = whole | part(Int) | unpromised

// `paid` is none if the client never pays, and may be after the forecast's end.
pub data Invoice { origin: Origin, total: Euros, due: Day, paid: Day? }

// Whether this is all or some of the plan's open invoice at this position.
pub fn Invoice.is_portion_of(self, position: Int) -> Bool {
  @origin is :open(invoice, _) and invoice == position
}

pub spec fn portions_of(invoices: [Invoice], position: Int) -> [Invoice] {
  invoices.filter(invoice => invoice.is_portion_of(position))
}
