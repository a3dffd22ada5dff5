// Finds a workaround, and when it was last edited.
part of state

fn State.find_workaround(self, id: Int) -> Workaround {
  @workarounds.get(id) else fail calls.not_found("There's no such workaround.")
}

fn State.in_force(self, id: Int) -> Workaround {
  workaround = @find_workaround(id)
  if workaround.ending is not none {
    fail calls.invalid("A supervisor has already ended this workaround, so nothing was saved.")
  }

  workaround
}

fn State.last_edited(self, id: Int, workaround: Workaround) -> Moment? {
  claim every at: Moment {
    @is_unedited_after(id, workaround, at) == ((result else at) <= at)
  }

  reworded = @rewordings.all().under(id).values().map(rewording => rewording.signed.at)
  (reworded + workaround.retimings.map(retiming => retiming.signed.at)).max()
}
