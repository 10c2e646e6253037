// Measures how much of the traffic one operation is.

import ./ratios { Ratios }

// So many requests are the operation's, out of `total`.
pub data Share { requests: Int, total: Int } where 0 <= requests <= total and total >= 1

pub data Shares { real: Share, generated: Share }

Share is Shown {
  fn text(self) -> Text { "{@requests.with_commas()} of {@total.with_commas()}" }
}

internal fn Share.beside(self, other: Share) -> Ratios {
  Ratios.of(@requests, @total, other.requests, other.total)
}
