// The dialog in which a volunteer records a test.
import widgets/dialog
import widgets/toasts
import ../../src/trials { SowingForm }
import ./layout { Field }
import ./sowing_fields { SowingFields, Start }
import ./wording

pub view SowDialog(batch_id: Text, on.close) {
  live offer = Server.trials.sowing_form(batch_id)

  if @offer is some(offer) {
    <dialog.AlertDialog aria-label="Record a test" on.close={on.close()}>
      <SowForm batch_id={batch_id} offer={offer} on.close={on.close()}/>
    </dialog.AlertDialog>
  } else if @offer.failure is some(error) {
    <dialog.Dialog aria-label="Record a test" on.close={on.close()}>
      <div class="stack">
        <p>{error.message}</p>
        <button on.click={on.close()}>"Close"</button>
      </div>
    </dialog.Dialog>
  }
}

view SowForm(batch_id: Text, offer: SowingForm, on.close) {
  start = Start {
    seeds: min(offer.test_size, offer.spare),
    sown_on: offer.today,
    pretreatment: offer.suggested,
  }

  // allow(unchecked-edit): The fields only start with suggestions, and replace nothing.
  <form
    on.submit={
      _ = await Server.trials.sow(batch_id, form)
      toasts.show("The test has been recorded.", kind: :success)
      on.close()
    }
  >
    <hgroup>
      <h2>"Record a test"</h2>
      <p><span class="species">{offer.species}</span>" · Batch {offer.number}"</p>
    </hgroup>
    <SowingFields
      start={start}
      seeds_hint="{wording.seeds(offer.spare)} can be spared."
      pretreatments={offer.pretreatments}
      takes_focus={true}
    >
      view advice(chosen) { <Comparison offer={offer} chosen={chosen}/> }
      <Field
        label="Sprouted"
        hint="Leave this blank if they're still growing."
        name="sprouted"
        inputmode="numeric"
      />
    </SowingFields>
    <footer>
      <button class="primary">"Save test"</button>
      <button type="button" on.click={on.close()}>"Cancel"</button>
    </footer>
  </form>
}

// A test with a new pretreatment can't show a decline, so this says so before the seeds are spent.
view Comparison(offer: SowingForm, chosen: Text) {
  <small class="muted comparison">
    if offer.latest.first_where(it => it.pretreatment == chosen) is some(last) {
      "Its last result was {wording.result(last)}."
    } else if offer.latest.is_empty() {
      "This will be the batch's first result."
    } else {
      <span class="warning">
        "This batch has no result with that pretreatment, so the test can't show a decline."
      </span>
    }
  </small>
}
