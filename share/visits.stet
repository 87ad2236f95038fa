// A patient's visits, as the server knows them: by how far apart they were, and never by when.

// How many minutes before this visit another one finished. This visit's own gap is 0.
pub type Gap = Int where 0 <= it

// Whether two instructions that disagree are from one visit, or else whose visit came first.
pub type Order = one_visit | do_first | avoid_first

pub fn Order.new(do_gap: Gap, avoid_gap: Gap) -> Order {
  claim (result is :do_first) == (do_gap > avoid_gap)
  claim (result is :avoid_first) == (avoid_gap > do_gap)

  if do_gap == avoid_gap { return :one_visit }
  if do_gap > avoid_gap { :do_first } else { :avoid_first }
}
