// The ends of a range of an index whose keys are a few texts and then a time.
//
// A proof that sees both how a bound is built and the walk that it narrows gets lost in the bytes
// of the keys. So bounds are built here, and the functions that walk take them as parameters.
import server/store

// Two texts and a time, as in an expectation, a merchant and a deadline.
pub type Short = (Text, Text, Moment)
pub type ShortBound = store.Prefix<Short>

// Three texts and a time, as in a merchant, a payment, a call and when it was made.
pub type Long = (Text, Text, Text, Moment)
pub type LongBound = store.Prefix<Long>

pub fn short_group(a: Text, b: Text) -> ShortBound {
  claim every key: Short { result.covers(key) == (key.0 == a and key.1 == b) }

  (a, b)
}

pub fn short_at(a: Text, b: Text, time: Moment) -> ShortBound {
  claim every key: Short {
    if key.0 == a and key.1 == b { result.follows(key) == (key.2 < time) }
  } by {
    short_bounds_go_by_time(a, b, time, key.2)
  }

  (a, b, time)
}

pub fn long_group(a: Text, b: Text, c: Text) -> LongBound {
  claim every key: Long {
    result.covers(key) == (key.0 == a and key.1 == b and key.2 == c)
  }

  (a, b, c)
}

pub fn long_at(a: Text, b: Text, c: Text, time: Moment) -> LongBound {
  claim every key: Long {
    if key.0 == a and key.1 == b and key.2 == c {
      result.follows(key) == (key.3 < time) and result.covers(key) == (key.3 == time)
    }
  } by {
    long_bounds_go_by_time(a, b, c, time, key.3)
  }

  (a, b, c, time)
}

// ## Lemmas
// The prover finds these for one key at a time, but not inside an `every`.

proof fn short_bounds_go_by_time(a: Text, b: Text, time: Moment, at: Moment) {
  claim {
    bound: ShortBound = (a, b, time)
    bound.follows((a, b, at)) == (at < time)
  }
}

proof fn long_bounds_go_by_time(a: Text, b: Text, c: Text, time: Moment, at: Moment) {
  claim {
    bound: LongBound = (a, b, c, time)
    bound.follows((a, b, c, at)) == (at < time) and bound.covers((a, b, c, at)) == (at == time)
  }
}
