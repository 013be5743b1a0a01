// What people say to each other.
part of room

pub fn Room.say(edit self, edit mail: Mail, edit tx: Tx, name: Str, remark: Remark) {
  // It changes no deed, chip, turn, readiness or clock.
  claim @is_same_but_for_airtime(old self)
  claim @keeps_allowances_of_all_but(name, old self)

  // Just the people who are connected here are sent it, under the speaker's name.
  claim before Mail.tell(_, _, receiver, lines) {
    lines == "{name} says: {remark}"
      and any sitter in old @sitters { sitter.kind is :person and sitter.name == receiver }
  }

  claim every sitter in old @sitters {
    if succeeds and sitter.kind is :person { Mail.tell(name: sitter.name) called }
  }

  claim if fails { identical(mail, old mail) }

  line = "{name} says: {remark}"
  @airtime.spend(name, line.size + "\n".size, Clock.monotonic())
  @announce(edit mail, edit tx, line)
}

pub spec fn Room.is_same_but_for_airtime(self, other: Room) -> Bool {
  identical(self, Room { ..other, airtime: @airtime })
}

// Whether everyone else who had a seat may say just as much as before.
spec fn Room.keeps_allowances_of_all_but(self, name: Str, before: Room) -> Bool {
  every sitter in before.sitters {
    if sitter.kind.is_own_seat and sitter.name != name {
      @airtime.allowance_of(sitter.name) == before.airtime.allowance_of(sitter.name)
    }
  }
}
