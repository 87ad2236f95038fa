// A patient's visits, as the server knows them: by how far apart they were, and never by when.

// Whether two instructions that disagree are from one visit, or else whose visit came first.
pub type Order = one_visit | do_first | avoid_first
