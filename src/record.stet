// A host's track record, which decides its standing and its credit.
import ./quorum { Standing }

const credit_per_result = 10

pub type Verdict = valid | invalid

// How many of a host's results have had each verdict.
pub data Record { valid: Size = 0, invalid: Size = 0 }

pub spec fn Record.count(self, verdict: Verdict) -> Int {
  if verdict == :valid { @valid } else { @invalid }
}

pub fn Record.add(edit self, verdict: Verdict) {
  match verdict {
    :valid => @valid += 1
    :invalid => @invalid += 1
  }
}

// The record that's left when some of its verdicts are set aside.
pub fn Record.without(self, some_verdicts: Record) -> Record {
  Record { valid: @valid - some_verdicts.valid, invalid: @invalid - some_verdicts.invalid }
}

// A record is poor while more than one in five of its results are invalid. A new host's is good.
pub fn Record.standing(self) -> Standing {
  claim (result == :poor) == (5 * @invalid > @valid + @invalid)

  if 4 * @invalid > @valid { :poor } else { :good }
}

pub fn Record.credit(self) -> Int {
  claim result == 10 * @valid

  @valid * credit_per_result
}

expect Record {}.standing() == :good
expect Record { valid: 3, invalid: 1 }.standing() == :poor
expect Record { valid: 4, invalid: 1 }.standing() == :good
