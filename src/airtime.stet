// How much may be said at one table. With no limit, a talker could fill the outbox of everyone
// there, and so disconnect them.
import rate_limit { Bucket, BucketLimit }
import ./deeds { max_players }
import ./refusal { Refusal }

// In bytes. Nobody types this fast, and a burst from the whole table is under half of an outbox.
const limit = BucketLimit { n: 100, per: 1s, burst: 4096 }

data Allowance { speaker: Text, bytes: Bucket }

// Each speaker has an allowance of their own, so that nobody can silence the others. Allowances
// stay with the table, so that coming back under another name doesn't make a new one.
pub type Airtime { allowances: List<Allowance> = [] }
  claim @allowances.size <= max_players

pub fn Airtime.new() -> Airtime { Airtime {} }

pub spec fn Airtime.allowance_of(self, name: Str) -> Bucket? {
  index = try @allowances.find_where(allowance => allowance.speaker == name)
  @allowances[index].bytes
}

// `people` are those who have a seat, including the speaker.
pub fn Airtime.spend(edit self, speaker: Str, people: [Text], bytes: Int, now: MonotonicTime) {
  index = @allowances.find_where(allowance => allowance.speaker == speaker)
    else @assign(speaker, people, now)
  decision = @allowances[index].bytes.try_take_many(limit, now, bytes) catch _ {
    panic("a line is shorter than a burst")
  }

  if decision is :wait(_) { fail Refusal.too_much_talk }
}

// Gives a new speaker the fullest allowance that nobody with a seat has, and returns its index.
fn Airtime.assign(edit self, speaker: Str, people: [Text], now: MonotonicTime) -> Int {
  if @allowances.size < max_players {
    @allowances.push(Allowance { speaker, bytes: Bucket.full(limit, now) })
    return @allowances.size - 1
  }

  index = @allowances.find_max_by(allowance => {
    (not people.has(allowance.speaker), allowance.bytes.remaining(limit, now))
  }) else panic("there are six allowances")

  @allowances[index].speaker = speaker
  index
}
