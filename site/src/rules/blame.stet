// Adds up late minutes by their first cause.
import ./trips { LateMinute }
import ./weather { Cause }

pub data Blame { ada: Int = 0, bruno: Int = 0, cleo: Int = 0, baggage: Int = 0 }

pub fn Blame.new(late: [LateMinute]) -> Blame {
  claim every cause: Cause {
    result.on(cause) == late.count(minute => minute.cause == cause)
  }

  // No minute is left out, and none is blamed on two causes.
  claim result.total() == late.size

  var blame = Blame {}
  for minute in late {
    match minute.cause {
      :storm(:ada) => blame.ada += 1
      :storm(:bruno) => blame.bruno += 1
      :storm(:cleo) => blame.cleo += 1
      :baggage => blame.baggage += 1
    }
  }

  blame
}

pub fn Blame.on(self, cause: Cause) -> Int {
  match cause {
    :storm(:ada) => @ada
    :storm(:bruno) => @bruno
    :storm(:cleo) => @cleo
    :baggage => @baggage
  }
}

pub fn Blame.total(self) -> Int { @ada + @bruno + @cleo + @baggage }

// The cause with the most minutes, or none if there aren't any.
pub fn Blame.worst(self) -> Cause? {
  claim (result is none) == (@total() == 0)
  claim if result is some(worst) {
    every cause: Cause { @on(cause) <= @on(worst) }
  }

  if @total() == 0 { none } else { weather.causes.max_by(cause => @on(cause)) }
}
