// An id is a row's position, so putting a project in or taking one out shifts the ids after it.
import ./tree { Id }

// What an id becomes when a row is put in at `gap`.
pub fn id_after_insertion(gap: Id, id: Id) -> Id {
  if id < gap { id } else { id + 1 }
}

// What an id becomes when the row at `gap` is taken out.
pub fn id_after_removal(gap: Id, id: Id) -> Id {
  if id <= gap { id } else { id - 1 }
}
