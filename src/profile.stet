// What the page is shown of a person, and what a manager may set. It's kept apart from the saved
// row, so that a field that's added there isn't given away.
import ./model/person { Kind, Person, PersonName, StallName }

pub data Profile { name: PersonName, kind: Kind, stall: StallName = "", is_cleared: Bool = false }

pub fn Profile.new(saved: Person) -> Profile {
  Profile { name: saved.name, kind: saved.kind, stall: saved.stall, is_cleared: saved.is_cleared }
}

// Only a volunteer is cleared, so someone who leaves and comes back has to be cleared again.
pub fn Profile.to_person(self) -> Person {
  Person {
    name: @name,
    kind: @kind,
    stall: @stall,
    is_cleared: @is_cleared and @kind is :volunteer,
  }
}
