// Which speaker codes belong to one person.
//
// A person has a number, which says nothing about their codes. So what's saved about them
// elsewhere can name the number, and forgetting a code only has to remove its row here.
import server/store
import ./examples { Speaker }

// A code that was recorded before there were links has no number until it's linked or unlinked.
// Nor has a code that isn't known.
pub type Person = numbered(Int) | unnumbered(Speaker)

// `arrival` tells a code from an earlier one of the same name that was forgotten.
data Code { person: Int, arrival: Int }

data CodeIndexes { person: store.Index<Int> }

CodeIndexes is store.Indexes<Speaker, Code> {
  fn add_keys(edit self, _speaker: Speaker, code: Code) { @person.add(code.person) }
}

pub type People {
  codes: store.Table<Speaker, Code, store.InMemory, CodeIndexes> = store.Table(),
  last_number: Int = 0,
}

pub People is store.Tables

pub fn People.new() -> People { People {} }

// ## Reading

pub spec fn People.owner(self, speaker: Speaker) -> Person {
  if @codes.row(speaker) is some(code) { :numbered(code.person) } else { :unnumbered(speaker) }
}

pub spec fn People.are_linked(self, a: Speaker, b: Speaker) -> Bool { @owner(a) == @owner(b) }

pub fn People.person_of(self, speaker: Speaker) -> Person {
  claim result == @owner(speaker)

  if @codes.get(speaker) is some(code) { :numbered(code.person) } else { :unnumbered(speaker) }
}

// Returns them in alphabetical order.
pub fn People.codes_of(self, person: Person) -> List<Speaker> {
  claim every speaker: Speaker { result.has(speaker) == (@owner(speaker) == person) }
  claim result.strictly_sorted((a, b) => a < b)

  match person {
    :numbered(number) => @codes.all_with_key(it => it.person, number).keys()
    :unnumbered(speaker) => if @codes.has(speaker) { [] } else { [speaker] }
  }
}

// This is the number that the code was first recorded with, or 0 if it was given none.
pub fn People.arrival(self, speaker: Speaker) -> Int { @codes.get(speaker)?.arrival else 0 }

fn People.count_codes(self, speaker: Speaker) -> Int {
  code = @codes.get(speaker) else return 1
  @codes.count_by(it => it.person, code.person)
}

// ## Changing

// Each link and unlink uses up this number, whether it needs one or not.
pub fn People.next_number(self) -> Int { @last_number + 1 }

fn People.take_number(edit self) -> Int {
  claim result == (old self).next_number() and identical(@codes, old @codes)
  claim every speaker: Speaker { @owner(speaker) != :numbered(result) }

  @last_number = @next_number()
  if @codes.count_by(it => it.person, @last_number) > 0 { panic("a number is only used once") }
  @last_number
}

// The code has a new number to itself, and no other code's has changed.
pub spec fn People.sets_apart(self, before: People, speaker: Speaker) -> Bool {
  @owner(speaker) == :numbered(before.last_number + 1) and every other: Speaker {
    other == speaker or (@owner(other) == before.owner(other) and not @are_linked(other, speaker))
  }
}

// All the codes of both people are linked, and nobody else's links have changed.
pub spec fn People.joins(self, before: People, a: Speaker, b: Speaker) -> Bool {
  every x: Speaker {
    every y: Speaker {
      @are_linked(x, y)
        == (before.are_linked(x, y) or (before.is_either(x, a, b) and before.is_either(y, a, b)))
    }
  }
}

spec fn People.is_either(self, code: Speaker, a: Speaker, b: Speaker) -> Bool {
  @are_linked(code, a) or @are_linked(code, b)
}

// Only these two people's codes were renumbered, each to one of their numbers or the next, or none.
pub spec fn People.renumbers_only(self, before: People, a: Speaker, b: Speaker) -> Bool {
  every code: Speaker {
    now = @owner(code)
    now == before.owner(code)
      or (before.is_either(code, a, b)
        and (now is :unnumbered(_)
          or now == before.owner(a)
          or now == before.owner(b)
          or now == :numbered(before.last_number + 1)))
  }
}

// Nothing is saved of the person's codes, and everyone else's are as they were.
pub spec fn People.forgets(self, before: People, person: Person) -> Bool {
  every code: Speaker {
    @owner(code)
      == if before.owner(code) == person { :unnumbered(code) } else { before.owner(code) }
  }
}

// Makes a code that isn't known a person of its own.
pub fn People.add(edit self, speaker: Speaker) {
  claim @sets_apart(old self, speaker)

  number = @take_number()
  @codes.put(speaker, Code { person: number, arrival: number })
}

fn People.assign(edit self, speaker: Speaker, person: Int) {
  @codes.put(speaker, Code { person, arrival: @arrival(speaker) })
}

pub fn People.link(edit self, a: Speaker, b: Speaker) {
  claim @joins(old self, a, b) and @renumbers_only(old self, a, b)

  spare = @take_number()
  if @person_of(a) == @person_of(b) { return }

  // Every request in a transaction replays its links, so this renumbers as few codes as it can.
  (stays, moves) = if @count_codes(a) >= @count_codes(b) { (a, b) } else { (b, a) }
  moved = @codes_of(@person_of(moves))
  number = @codes.get(stays)?.person else spare
  @assign(stays, number)
  spec before = self
  for done, speaker in moved {
    invariant every code: Speaker {
      @owner(code) == if moved[..done].has(code) { :numbered(number) } else { before.owner(code) }
    }

    @assign(speaker, number)
  }
}

pub fn People.unlink(edit self, speaker: Speaker) {
  claim @sets_apart(old self, speaker)

  number = @take_number()
  @assign(speaker, number)
}

pub fn People.forget(edit self, person: Person) {
  claim @forgets(old self, person)

  codes = @codes_of(person)
  for done, speaker in codes {
    invariant every code: Speaker {
      @owner(code)
        == if codes[..done].has(code) { :unnumbered(code) } else { (old self).owner(code) }
    }

    @codes.remove(speaker)
  }
}
