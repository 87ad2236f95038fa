// A patient's visits, as the server knows them: by how far apart they were, and never by when.

// How many minutes before this visit another one finished. This visit's own gap is 0.
pub type Gap = Int where 0 <= it

pub data Visit { treatment_ids: List<Text>, gap: Gap }

pub const most_earlier = 3

pub type EarlierVisits = List<Visit>
  where are_earlier(it), "Give up to three earlier visits, oldest first, each with a treatment."

fn are_earlier(visits: [Visit]) -> Bool {
  if visits.size > most_earlier { return false }
  for i, visit in visits {
    next_gap = visits.get(i + 1)?.gap else 0
    if visit.treatment_ids.is_empty() or visit.gap <= next_gap { return false }
  }

  true
}

// Whether two instructions that disagree are from one visit, or else whose visit came first.
pub type Order = one_visit | do_first | avoid_first

pub fn Order.new(do_gap: Gap, avoid_gap: Gap) -> Order {
  claim (result is :do_first) == (do_gap > avoid_gap)
  claim (result is :avoid_first) == (avoid_gap > do_gap)

  if do_gap == avoid_gap { return :one_visit }
  if do_gap > avoid_gap { :do_first } else { :avoid_first }
}

// The gaps of the "do" and of the "avoid", on a sheet of just their visits, `gap` apart.
pub fn Order.gaps(self, gap: Gap) -> (Gap, Gap) {
  match self {
    :one_visit => (0, 0)
    :do_first => (gap, 0)
    :avoid_first => (0, gap)
  }
}
