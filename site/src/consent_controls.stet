// Where a test stands with the owner, and the buttons with which each side moves that on.
import calls
import locale
import widgets/dialog
import widgets/toasts
import ../../share/permission { permission_days }
import ../../src/consent { Standing }
import ../../src/permissions
import ../../src/prospects { Prospect }
import ../../src/slots { Slot }
import ../../src/trials
import ./forecast { Branches, WorstCase }
import ./results { ResultMenu }
import ./saying_no
import ./terms { TermsText }

pub view StandingBadge(standing: Standing) {
  match standing {
    :exempt | :not_asked => {}
    :asked => <span class="badge warning">"Permission requested"</span>
    :allowed(_) => <span class="badge success">"Allowed"</span>
    :planned(_) => <span class="badge success">"In the plan"</span>
    :refused => <span class="badge danger">"Refused"</span>
    :expired | :plan_ended | :revised => <span class="badge">"Permission lapsed"</span>
  }
}

pub view StandingNote(prospect: Prospect) {
  note: Text = match prospect.standing {
    :asked if prospect.slot.terms.mark is none =>
      "The museum now calls this test harmless, but it's still waiting for the owner's answer."
    :allowed(until) => "Allowed once, until {locale.date_time(until)}."
    :planned(until) =>
      "Allowed once, if it's needed when its turn comes, until {locale.date_time(until)}."
    :plan_ended => "The plan that allowed this test has ended."
    :expired => "The permission wasn't used within {permission_days} days."
    :revised => "This test has been revised since it was allowed."
    else => return
  }

  <p class="standing">{note}</p>
}

// `has_alternative` says that a harmless test might still narrow things down.
pub view OwnerButtons(prospect: Prospect, has_alternative: Bool) {
  live slot = prospect.slot
  live is_allowed = prospect.standing is :allowed(_)
  live is_planned = prospect.standing is :planned(_)
  var is_deciding = false

  if @is_planned {
    <button aria-label="Allow {@slot.terms.name} by itself" on.click={@is_deciding = true}>
      "Allow by itself…"
    </button>
  } else if not @is_allowed and prospect.standing != :exempt {
    <button aria-label="Allow {@slot.terms.name}" on.click={@is_deciding = true}>"Allow…"</button>
  }
  if prospect.standing != :refused {
    verb = if @is_allowed or @is_planned { "Take back" } else { "Refuse" }
    <button aria-label="{verb} {@slot.terms.name}" on.click={await saying_no.refuse(@slot)}>
      {verb}
    </button>
  }
  if @is_deciding {
    <AllowDialog
      prospect={prospect}
      has_alternative={has_alternative}
      on.close={@is_deciding = false}
    />
  }
}

// This shows all that the decision rests on, so only a change after it opens has to stop a yes.
view AllowDialog(prospect: Prospect, has_alternative: Bool, on.close) {
  live decision = calls.deciding_on(prospect.offer)

  <dialog.Dialog aria-label="Allow this test?" class="editor" on.close={on.close()}>
    <div class="panel">
      <h2>"{prospect.slot.terms.name}: may we?"</h2>
      <TermsText terms={prospect.slot.terms}/>
      <WorstCase forecast={prospect.forecast}/>
      <h3>"What each result would leave"</h3>
      <Branches forecast={prospect.forecast}/>
      if has_alternative {
        <p class="alert">
          "A harmless test might still narrow it down, so you may prefer to wait."
        </p>
      }
      if prospect.standing is :planned(_) {
        <p class="alert warning">
          "This takes it out of your plan. It could then be started at any time, even if it isn't needed."
        </p>
      }
      <p>
        if prospect.slot.terms.mark is none {
          choice = if prospect.standing == :refused { "lift your refusal" } else { "allow it" }
          "The curators say that this test leaves no mark. If you {choice}, they won't need to ask you again. You can still refuse it until it's carried out."
        } else {
          "You'd be allowing one attempt in the next {permission_days} days, which might not give a clear result. You can take that back until the test is started."
        }
      </p>
      <div class="row">
        <button class="end" autofocus on.click={on.close()}>"Not now"</button>
        <button
          class="primary"
          on.click={
            await Server.permissions.allow(@decision.seen)
            on.close()
          }
        >
          "Allow this test"
        </button>
      </div>
    </div>
  </dialog.Dialog>
}

// There's no request, refusal or current permission.
pub fn may_ask(prospect: Prospect) -> Bool {
  prospect.standing is :not_asked | :expired | :plan_ended | :revised
}

pub view CuratorButtons(prospect: Prospect) {
  live slot = prospect.slot

  match prospect.standing {
    :exempt => <ResultMenu slot={@slot} lacks_permission={false} verb="Enter result"/>
    :allowed(_) => <StartButton slot={@slot}/>
    :planned(_) => <a href="#plan">"See its turn in the plan"</a>
    else => if may_ask(prospect) {
      <button
        aria-label="Ask the owner about {@slot.terms.name}"
        on.click={await Server.permissions.ask(@slot.specimen_id, @slot.test_id)}
      >
        "Ask the owner"
      </button>
    }
  }
}

pub view StartButton(slot: Slot) {
  live decision = calls.deciding_on(slot)

  <button
    class="primary"
    aria-label="Start {slot.terms.name}"
    on.click={
      await Server.trials.start(@decision.seen)
      toasts.show("The permission is current. Go ahead.", kind: :success)
    }
  >
    "Start the test"
  </button>
}
