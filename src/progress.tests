import ./ranking { Address }
import ./shard { Hotel }

const one_each = Limits { page_size: 3, chain_limit: 1 }

fn rank(key: Int) -> Rank { Rank { key, hotel: key } }

fn candidate(key: Int, chain: Int?) -> Candidate {
  Candidate {
    rank: rank(key),
    hotel: Hotel { id: key, chain },
    address: Address { shard: 0, offer: 0, lane: 0 },
  }
}

fn first_page() -> Progress {
  after_page(none, [candidate(1, 7), candidate(4, none), candidate(9, none)], one_each)
}

test "a hotel that was passed over for its chain hasn't been shown" {
  progress = first_page()
  expect progress.has_shown(rank(1), 7) and progress.has_shown(rank(9), none)
  expect not progress.has_shown(rank(2), 7) and not progress.has_shown(rank(10), none)
}

test "a page of hotels that were held back doesn't move the frontier back" {
  progress = after_page(first_page(), [candidate(2, 7)], one_each)
  expect progress == Progress { frontier: rank(9), held_back: Map.of_pairs([(7, rank(2))]) }
}

test "a chain that has caught up is forgotten" {
  expect after_page(first_page(), [candidate(12, none)], one_each)
    == Progress { frontier: rank(12) }
}
