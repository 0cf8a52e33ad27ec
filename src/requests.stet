// What the buyers' requests mean, for checking the old module's pairs against.
import ./day_file { DayFile, Specialist }
import ./old_booking { Pair, UnclearRequest }
import ./spelling

spec fn answers_to(specialist: Specialist, request: Str) -> Bool {
  spelling.key(specialist.name) == spelling.key(request)
    or any product in specialist.products { spelling.key(product) == spelling.key(request) }
}

// The request is this specialist's name or product, and nobody else's.
pub spec fn means(day_file: DayFile, request: Str, specialist: Int) -> Bool {
  0 <= specialist < day_file.specialists.size
    and every at, each in day_file.specialists { answers_to(each, request) == (at == specialist) }
}

// The keys of each specialist's name and products, which are worked out just once.
type Directory { keys: List<Set<Text>> }

spec fn Directory.describes(self, day_file: DayFile) -> Bool {
  @keys.size == day_file.specialists.size and every at, specialist in day_file.specialists {
    every request: Text {
      @keys[at].has(spelling.key(request)) == answers_to(specialist, request)
    }
  }
}

fn Directory.of(day_file: DayFile) -> Directory {
  claim result.describes(day_file)

  Directory { keys: day_file.specialists.map(specialist => keys_of(specialist)) }
}

fn keys_of(specialist: Specialist) -> Set<Text> {
  claim every request: Text {
    result.has(spelling.key(request)) == answers_to(specialist, request)
  }

  var keys = Set.of(specialist.products.map(product => spelling.key(product)))
  keys.add(spelling.key(specialist.name))
  keys
}

// Every specialist whom a request could mean, in order.
fn Directory.look_up(self, request: Str) -> List<Size> {
  claim result.all_distinct(at => at) and every at in result { at < @keys.size }
  claim every at, keys in @keys { result.has(at) == keys.has(spelling.key(request)) }

  key = spelling.key(request)
  var found = List<Size>()
  for at, keys in @keys {
    if keys.has(key) { found.push(at) }
  }

  found
}

spec fn was_asked_for(pair: Pair, day_file: DayFile) -> Bool {
  pair.buyer < day_file.buyers.size and pair.topics.size > 0 and every topic in pair.topics {
    day_file.buyers[pair.buyer].asks_for(topic) and means(day_file, topic, pair.specialist)
  }
}

spec fn is_met(pairs: [Pair], buyer: Int, request: Text) -> Bool {
  any pair in pairs { pair.buyer == buyer and pair.topics.has(request) }
}

pub spec fn are_right_pairs(pairs: [Pair], day_file: DayFile) -> Bool {
  (every pair in pairs { was_asked_for(pair, day_file) }) and every at, buyer in day_file.buyers {
    every request in buyer.wants {
      any pair in pairs {
        pair.buyer == at and means(day_file, request, pair.specialist)
      }
    }
  }
}

// Checks that each distinct request is a topic of exactly one of its buyer's pairs, which names the
// specialist whom it means, and that every pair was asked for.
pub fn confirm_pairs(pairs: [Pair], day_file: DayFile) -> Bool {
  claim if result { are_right_pairs(pairs, day_file) }

  directory = Directory.of(day_file)
  var unmet: List<Set<Text>> = day_file.buyers.map(buyer => Set.of(buyer.distinct_wants()))
  for at, pair in pairs {
    invariant every earlier in pairs[..at] { was_asked_for(earlier, day_file) }

    if pair.buyer >= day_file.buyers.size or pair.topics.is_empty() { return false }
    for topic_at, topic in pair.topics {
      invariant accounts_for(unmet, pairs, day_file)
      invariant every earlier in pair.topics[..topic_at] {
        day_file.buyers[pair.buyer].asks_for(earlier) and means(day_file, earlier, pair.specialist)
      }

      if directory.look_up(topic) != [pair.specialist] { return false }
      if not unmet[pair.buyer].swap_remove(topic) { return false }
    }
  }

  prove every at, buyer in day_file.buyers {
    every request in buyer.distinct_wants() {
      unmet[at].has(request) or any pair in pairs {
        pair.buyer == at and means(day_file, request, pair.specialist)
      }
    }
  }

  unmet.all(requests => requests.is_empty())
}

// Each buyer's set has only their own requests, and any that has left it is met.
spec fn accounts_for(unmet: [Set<Text>], pairs: [Pair], day_file: DayFile) -> Bool {
  unmet.size == day_file.buyers.size and every at, buyer in day_file.buyers {
    (every request in unmet[at] { buyer.asks_for(request) })
      and every request in buyer.distinct_wants() {
        unmet[at].has(request) or is_met(pairs, at, request)
      }
  }
}

pub spec fn has_unclear_request(day_file: DayFile) -> Bool {
  any buyer in day_file.buyers {
    any request in buyer.wants {
      every at in 0..day_file.specialists.size { not means(day_file, request, at) }
    }
  }
}

// Checks that the buyer made this request, and that it really fits nobody, or those several.
pub fn confirm_unclear(unclear: UnclearRequest, day_file: DayFile) -> Bool {
  claim if result {
    every at in 0..day_file.specialists.size { not means(day_file, unclear.request, at) }
  }

  claim if result { has_unclear_request(day_file) }

  buyer = day_file.buyers.get(unclear.buyer) else return false
  found = Directory.of(day_file).look_up(unclear.request)
  prove if found.size > 1 { found[0] != found[1] }
  prove every at in found { answers_to(day_file.specialists[at], unclear.request) }
  buyer.asks_for(unclear.request) and found.size != 1 and found == unclear.specialists
}
