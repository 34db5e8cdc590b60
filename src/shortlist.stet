// Keeps the best few of a stream of candidates.

import ./ranking { Candidate, Rank }

pub type Count = Int where it >= 1

// Candidates are appended until there's a second page's worth, and then cut back to one page. That
// leaves a bar that turns most of the later ones away with one comparison.
pub type Shortlist {
  page_size: Count,
  candidates: List<Candidate> = [],
  bar: Rank? = none,  // The last rank on a full page.
}

pub fn Shortlist.new(page_size: Count) -> Shortlist { Shortlist { page_size } }

// Returns false if a candidate with this rank can't get onto the page, whatever is added later.
pub inline fn Shortlist.has_room_for(self, rank: Rank) -> Bool {
  if @bar is some(bar) { rank.is_before(bar) } else { true }
}

// Each hotel may be added only once.
pub fn Shortlist.add(edit self, candidate: Candidate) {
  @candidates.push(candidate)
  if @candidates.size / 2 >= @page_size { @cut_back() }
}

// Returns the page that the candidates make, best first.
pub fn Shortlist.finish(take self) -> List<Candidate> {
  @cut_back()
  @candidates
}

fn Shortlist.cut_back(edit self) {
  @candidates.sort_with((a, b) => a.rank.is_before(b.rank))
  @candidates.truncate(@page_size)
  if @candidates.size == @page_size { @bar = @candidates[@page_size - 1].rank }
}
