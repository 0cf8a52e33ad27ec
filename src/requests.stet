// What the buyers' requests mean, for checking the old module's pairs against.
import ./old_booking { Pair, UnclearRequest }
import ./spelling
import ./stand { Specialist, Stand }

spec fn answers_to(specialist: Specialist, request: Str) -> Bool {
  spelling.key(specialist.name) == spelling.key(request)
    or any product in specialist.products { spelling.key(product) == spelling.key(request) }
}

// The request is this specialist's name or product, and nobody else's.
pub spec fn means(stand: Stand, request: Str, specialist: Int) -> Bool {
  0 <= specialist < stand.specialists.size
    and every at, each in stand.specialists { answers_to(each, request) == (at == specialist) }
}

// The keys of each specialist's name and products, which are worked out just once.
type Directory { keys: List<Set<Text>> }

spec fn Directory.describes(self, stand: Stand) -> Bool {
  @keys.size == stand.specialists.size and every at, specialist in stand.specialists {
    every request: Text {
      @keys[at].has(spelling.key(request)) == answers_to(specialist, request)
    }
  }
}

fn Directory.of(stand: Stand) -> Directory {
  claim result.describes(stand)

  Directory { keys: stand.specialists.map(specialist => keys_of(specialist)) }
}

fn keys_of(specialist: Specialist) -> Set<Text> {
  claim every request: Text {
    result.has(spelling.key(request)) == answers_to(specialist, request)
  }

  var keys = Set.of(specialist.products.map(product => spelling.key(product)))
  keys.add(spelling.key(specialist.name))
  keys
}

// Every specialist whom a request could mean, in order.
fn Directory.look_up(self, request: Str) -> List<Size> {
  claim result.all_distinct(at => at) and every at in result { at < @keys.size }
  claim every at, keys in @keys { result.has(at) == keys.has(spelling.key(request)) }

  key = spelling.key(request)
  var found = List<Size>()
  for at, keys in @keys {
    if keys.has(key) { found.push(at) }
  }

  found
}

spec fn was_asked_for(pair: Pair, stand: Stand) -> Bool {
  pair.buyer < stand.buyers.size and pair.topics.size > 0 and every topic in pair.topics {
    stand.buyers[pair.buyer].asks_for(topic) and means(stand, topic, pair.specialist)
  }
}

spec fn is_met(pairs: [Pair], buyer: Int, request: Text) -> Bool {
  any pair in pairs { pair.buyer == buyer and pair.topics.has(request) }
}

pub spec fn are_right_pairs(pairs: [Pair], stand: Stand) -> Bool {
  (every pair in pairs { was_asked_for(pair, stand) }) and every at, buyer in stand.buyers {
    every request in buyer.wants {
      any pair in pairs { pair.buyer == at and means(stand, request, pair.specialist) }
    }
  }
}

// Checks that each distinct request is a topic of exactly one of its buyer's pairs, which names the
// specialist whom it means, and that every pair was asked for.
pub fn confirm_pairs(pairs: [Pair], stand: Stand) -> Bool {
  claim if result { are_right_pairs(pairs, stand) }

  directory = Directory.of(stand)
  var unmet: List<Set<Text>> = stand.buyers.map(buyer => Set.of(buyer.distinct_wants()))
  for at, pair in pairs {
    invariant every earlier in pairs[..at] { was_asked_for(earlier, stand) }

    if pair.buyer >= stand.buyers.size or pair.topics.is_empty() { return false }
    for topic_at, topic in pair.topics {
      invariant accounts_for(unmet, pairs, stand)
      invariant every earlier in pair.topics[..topic_at] {
        stand.buyers[pair.buyer].asks_for(earlier) and means(stand, earlier, pair.specialist)
      }

      if directory.look_up(topic) != [pair.specialist] { return false }
      if not unmet[pair.buyer].swap_remove(topic) { return false }
    }
  }

  prove every at, buyer in stand.buyers {
    every request in buyer.distinct_wants() {
      unmet[at].has(request)
        or any pair in pairs { pair.buyer == at and means(stand, request, pair.specialist) }
    }
  }

  unmet.all(requests => requests.is_empty())
}

// Each buyer's set has only their own requests, and any that has left it is met.
spec fn accounts_for(unmet: [Set<Text>], pairs: [Pair], stand: Stand) -> Bool {
  unmet.size == stand.buyers.size and every at, buyer in stand.buyers {
    (every request in unmet[at] { buyer.asks_for(request) })
      and every request in buyer.distinct_wants() {
        unmet[at].has(request) or is_met(pairs, at, request)
      }
  }
}

pub spec fn has_unclear_request(stand: Stand) -> Bool {
  any buyer in stand.buyers {
    any request in buyer.wants {
      every at in 0..stand.specialists.size { not means(stand, request, at) }
    }
  }
}

// Checks that the buyer made this request, and that it really fits nobody, or those several.
pub fn confirm_unclear(unclear: UnclearRequest, stand: Stand) -> Bool {
  claim if result {
    every at in 0..stand.specialists.size { not means(stand, unclear.request, at) }
  }

  claim if result { has_unclear_request(stand) }

  buyer = stand.buyers.get(unclear.buyer) else return false
  found = Directory.of(stand).look_up(unclear.request)
  prove if found.size > 1 { found[0] != found[1] }
  prove every at in found { answers_to(stand.specialists[at], unclear.request) }
  buyer.asks_for(unclear.request) and found.size != 1 and found == unclear.specialists
}
