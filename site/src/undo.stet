// The toasts that offer to undo a check. Each goes early if the server would no longer allow that,
// as when another check is logged.
import widgets/toasts
import ../../src/checks
import ../../src/history

data Offer { key serial: Text, id: Int, message: Text }

var offers: List<Offer> = []

pub action offer(id: Int, serial: Text, message: Text) {
  @offers.push(Offer { serial, id, message })
}

pub view UndoToasts() {
  for open in @offers { <UndoToast open={open}/> }
}

view UndoToast(open: Offer) {
  live strikable = Server.history.strikable(open.id)
  live has_lapsed = @strikable is some(serial) and serial != open.serial

  task show {
    restart on @has_lapsed

    if not @has_lapsed {
      if await toasts.show_with_button(open.message, "Undo", kind: :success) { strike(open) }
    }

    @offers.retain(other => other.serial != open.serial)
  }
}

action strike(open: Offer) {
  overlap if running

  await Server.checks.strike(open.id, open.serial)
}
