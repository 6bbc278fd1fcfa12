// Which speaker codes belong to one person.
//
// A person has a number, which says nothing about their codes. So what's saved about them
// elsewhere can name the number, and forgetting a code only has to remove its row here.
import server/store
import ./examples { Speaker }

// A code that was recorded before there were links has no number until it's linked or unlinked.
// Nor has a code that isn't known.
pub type Person = numbered(Int) | unnumbered(Speaker)

// `arrival` tells a code from an earlier one of the same name that was forgotten.
data Code { person: Int, arrival: Int }

data CodeIndexes { person: store.Index<Int> }

CodeIndexes is store.Indexes<Speaker, Code> {
  fn add_keys(edit self, _speaker: Speaker, code: Code) { @person.add(code.person) }
}

pub type People {
  codes: store.Table<Speaker, Code, store.InMemory, CodeIndexes> = store.Table(),
  last_number: Int = 0,
}

pub People is store.Tables

pub fn People.new() -> People { People {} }

// ## Reading

pub spec fn People.owner(self, speaker: Speaker) -> Person {
  if @codes.row(speaker) is some(code) { :numbered(code.person) } else { :unnumbered(speaker) }
}

pub spec fn People.are_linked(self, a: Speaker, b: Speaker) -> Bool { @owner(a) == @owner(b) }

pub fn People.person_of(self, speaker: Speaker) -> Person {
  claim result == @owner(speaker)

  if @codes.get(speaker) is some(code) { :numbered(code.person) } else { :unnumbered(speaker) }
}

// Returns them in alphabetical order.
pub fn People.codes_of(self, person: Person) -> List<Speaker> {
  claim every speaker: Speaker { result.has(speaker) == (@owner(speaker) == person) }
  claim result.strictly_sorted((a, b) => a < b)

  match person {
    :numbered(number) => @codes.all_with_key(it => it.person, number).keys()
    :unnumbered(speaker) => if @codes.has(speaker) { [] } else { [speaker] }
  }
}

// This is the number that the code was first recorded with, or 0 if it was given none.
pub fn People.arrival(self, speaker: Speaker) -> Int { @codes.get(speaker)?.arrival else 0 }

fn People.count_codes(self, speaker: Speaker) -> Int {
  code = @codes.get(speaker) else return 1
  @codes.count_by(it => it.person, code.person)
}

// ## Changing

// Each link and unlink uses up this number, whether it needs one or not.
pub fn People.next_number(self) -> Int { @last_number + 1 }

fn People.take_number(edit self) -> Int {
  @last_number = @next_number()
  if @codes.count_by(it => it.person, @last_number) > 0 { panic("a number is only used once") }
  @last_number
}

// Makes a code that isn't known a person of its own.
pub fn People.add(edit self, speaker: Speaker) {
  number = @take_number()
  @codes.put(speaker, Code { person: number, arrival: number })
}

fn People.assign(edit self, speaker: Speaker, person: Int) {
  @codes.put(speaker, Code { person, arrival: @arrival(speaker) })
}

pub fn People.link(edit self, a: Speaker, b: Speaker) {
  spare = @take_number()
  if @person_of(a) == @person_of(b) { return }

  // Every request in a transaction replays its links, so this renumbers as few codes as it can.
  (stays, moves) = if @count_codes(a) >= @count_codes(b) { (a, b) } else { (b, a) }
  moved = @codes_of(@person_of(moves))
  number = @codes.get(stays)?.person else spare
  @assign(stays, number)
  for speaker in moved { @assign(speaker, number) }
}

pub fn People.unlink(edit self, speaker: Speaker) {
  number = @take_number()
  @assign(speaker, number)
}

pub fn People.forget(edit self, person: Person) {
  for speaker in @codes_of(person) { @codes.remove(speaker) }
}
