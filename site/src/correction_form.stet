// The form in which someone corrects what a test sowed.
import calls { Seen }
import widgets/toasts
import ../../src/batch_record { ListedTrial }
import ../../src/pretreatments
import ../../src/records { Sowing }
import ../../src/trials
import ./layout { Field }
import ./sowing_fields { SowingFields, Start }

// `trial` is as it was when the dialog opened, so the server refuses if it has changed since.
pub view CorrectionForm(trial: ListedTrial, on.close) {
  live names = Server.pretreatments.list()
  Sowing { seeds, sown_on, pretreatment, note } = trial.sowing
  start = Start { seeds, sown_on, pretreatment, note }

  if @names is some(names) {
    <form
      on.submit={
        // allow(unchecked-edit): No refresh changes `trial`.
        _ = await Server.trials.correct(Seen.of(trial.progress), form)
        toasts.show("The test has been corrected.", kind: :success)
        on.close()
      }
    >
      <SowingFields start={start} seeds_hint={seeds_hint(trial)} pretreatments={names}/>
      <Field
        label="Why is it being corrected?"
        hint="The old entry stays, struck out. The new one keeps its outcome, and is in your name."
        name="reason"
        autocomplete="off"
        required
      />
      <footer>
        <button class="primary">"Save correction"</button>
        <button type="button" on.click={on.close()}>"Cancel"</button>
      </footer>
    </form>
  } else {
    <div class="stack">
      if @names.failure is some(error) { <p>{error.message}</p> }
      <button on.click={on.close()}>"Cancel"</button>
    </div>
  }
}

fn seeds_hint(trial: ListedTrial) -> Str {
  if trial.is_recounted {
    "The packet has been recounted since, so this changes the seeds received."
  } else {
    "Only the difference is drawn, or goes back."
  }
}
