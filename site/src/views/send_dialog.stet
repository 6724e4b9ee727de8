// Asks which of a shipment's signatures were finished. Nothing is sent until she confirms.
import widgets/dialog
import ../dialogs
import ../rules/calendar { short_date }
import ../rules/plan { Plan }
import ../rules/printer { Shipment }
import ../rules/runs
import ../rules/shipping { Holdup }
import ../rules/signatures { Signature }
import ./controls { SendButton }
import ./names { Names }
import ./sent_words
import ./words

pub view SendDialog(plan: Plan, shipment: Shipment) {
  var unfinished: List<Int> = []
  live load = shipping.load(signatures.fold(plan), shipment)
  live names = Names(plan)
  live holdups = shipping.holdups(plan, @unfinished)

  fn tick(number: Int, is_finished: Bool) {
    if is_finished {
      @unfinished.retain(other => other != number)
    } else {
      @unfinished.push(number)
    }
  }

  <dialog.AlertDialog
    class="sending"
    aria-labelledby="send-title"
    on.close={dialogs.close_send_list()}
  >
    <h2 id="send-title">
      "Send the {shipment.name} shipment, {short_date(plan.deadline(shipment))}"
    </h2>
    <p>
      if @load.is_empty() {
        "No signatures are promised for it, so this only closes it."
      } else if shipment == :final {
        "This is the last of the book. Its pages, the binding and the delivery week can't change afterward."
      } else {
        "Untick any that weren't finished, and they'll take a later shipment. The pages that go can't change afterward."
      }
    </p>
    for signature in @load {
      <label>
        <input
          type="checkbox"
          aria-label="Signature {signature.number}"
          aria-description={contents(plan, signature, @names)}
          checked={not @unfinished.has(signature.number)}
          on.change={tick(signature.number, checked)}
        />
        <span>
          <b>"Signature {signature.number}"</b><small>" {contents(plan, signature, @names)}"</small>
        </span>
      </label>
    }
    for at, holdup in @holdups key at {
      <p class="alert danger" role="alert">{why_not(plan, holdup)}</p>
    }
    <footer>
      <button on.click={dialogs.close_send_list()}>"Cancel"</button>
      <SendButton
        class="primary"
        disabled={not @holdups.is_empty()}
        plan={plan}
        unfinished={@unfinished}
      >
        "Confirm"
      </SendButton>
    </footer>
  </dialog.AlertDialog>
}

fn contents(plan: Plan, signature: Signature, names: Names) -> Text {
  held = runs.within(plan, signature).map(run => names.of_run(run))
  "{words.page_range(signature.pages[0].number, signature.pages.size)}: {words.listed(held)}"
}

fn why_not(plan: Plan, holdup: Holdup) -> Text {
  match holdup {
    :left_behind(numbers) => "The final shipment can't be sent without {sent_words.signatures(numbers)}, since there's no later one."
    :late(numbers) =>
      "The final shipment can't be sent with late pages in {sent_words.signatures(numbers)}."
    :too_many(count) => "The final shipment can't be sent with {count} signatures, since a {plan.binding.name} book has room for {plan.binding.final_room}."
  }
}
