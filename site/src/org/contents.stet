// The shape in which an organization is written, in the browser's storage and in a file.
part of org

// This is read back through `Org.of`, so it's checked like an edit.
pub data Contents { people: List<Person>, schedule: Schedule = Schedule {} }
pub Contents is Json { is_saved = true }

pub Org is StandIn {
  fn stand_in(self) -> Contents { Contents { people: @people, schedule: @schedule } }

  fn from_stand_in(take saved: Contents) -> Org? {
    Org.of(saved.people, schedule: saved.schedule) catch _ { return none }
  }
}
