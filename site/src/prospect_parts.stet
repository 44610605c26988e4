// The small pieces that several screens show for a prospect.
import calls
import widgets/toasts
import ../../share/stage { Status }
import ../../src/asking
import ../../src/prospects { Listed }

table tone(status: Status) -> Literal {
  :to_ask   => "neutral"
  :asked    => "warning"
  :pledged  => "success"
  :declined => "danger"
}

pub view StatusBadge(status: Status) { <span class="badge {tone(status)}">{status.label}</span> }

// This draws nothing unless the prospect is free to be taken on.
pub view TakeOnButton(prospect: Listed, ...button) {
  live decision = calls.deciding_on(prospect.ask)

  fn take_on() {
    name = prospect.ask.name
    await Server.asking.take_on(@decision.seen)
    toasts.show("You're asking {name}.", kind: :success)
  }

  if prospect.allowed.has(:take_on) {
    <button
      class="take-on"
      aria-label="I'll ask {prospect.ask.name}"
      on.click={await take_on()}
      ...
    >
      "I'll ask"
    </button>
  }
}
