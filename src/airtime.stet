// How much may be said at one table. With no limit, a talker could fill the outbox of everyone
// there, and so disconnect them.
import rate_limit { Bucket, BucketLimit }
import ./deeds { max_players }
import ./refusal { Refusal }

// In bytes. Nobody types this fast, and a burst from the whole table is under half of an outbox.
const limit = BucketLimit { n: 100, per: 1s, burst: 4096 }

data Allowance { speaker: Text, bytes: Bucket }

// Each person has an allowance of their own, so that nobody can silence the others. Allowances stay
// with the table, so that coming back under another name doesn't make a new one.
pub type Airtime { allowances: List<Allowance> = [] }
  claim @allowances.size <= max_players
  claim @allowances.all_distinct(allowance => allowance.speaker)

pub fn Airtime.new() -> Airtime { Airtime {} }

pub spec fn Airtime.allowance_of(self, name: Str) -> Bucket? {
  index = try @allowances.find_where(allowance => allowance.speaker == name)
  @allowances[index].bytes
}

// Gives someone who sits down the fullest allowance that none of the `seated` has. If their name
// still has one from an earlier visit, they keep that.
pub fn Airtime.assign(edit self, name: Str, seated: [Text], now: MonotonicTime) {
  proved require seated.size < max_players
  claim @allowance_of(name) is not none
  claim every other in seated {
    if other != name { @allowance_of(other) == (old self).allowance_of(other) }
  }

  if @allowances.any(allowance => allowance.speaker == name) { return }
  if @allowances.size < max_players {
    @allowances.push(Allowance { speaker: name, bytes: Bucket.full(limit, now) })
    return
  }

  // There are more allowances than people, so one is spare.
  prove any allowance in @allowances { not seated.has(allowance.speaker) }

  index = @allowances.find_max_by(allowance => {
    (not seated.has(allowance.speaker), allowance.bytes.remaining(limit, now))
  }) else panic("there are six allowances")

  @allowances[index].speaker = name
}

pub fn Airtime.spend(edit self, speaker: Str, bytes: Int, now: MonotonicTime) {
  index = @allowances.find_where(allowance => allowance.speaker == speaker)
    else panic("everyone with a seat has an allowance")
  decision = @allowances[index].bytes.try_take_many(limit, now, bytes) catch _ {
    panic("a line is shorter than a burst")
  }

  if decision is :wait(_) { fail Refusal.too_much_talk }
}
