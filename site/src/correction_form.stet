// The form in which someone corrects what a test sowed.
import calls { Seen }
import widgets/toasts
import ../../src/batch_record { ListedTrial }
import ../../src/pretreatments
import ../../src/trials
import ./layout { Field }

// `trial` is as it was when the dialog opened, so the server refuses if it has changed since.
pub view CorrectionForm(trial: ListedTrial, on.close) {
  live names = Server.pretreatments.list()

  if @names is some(names) {
    <form
      on.submit={
        // allow(unchecked-edit): No refresh changes `trial`.
        _ = await Server.trials.correct(Seen.of(trial.progress), form)
        toasts.show("The test has been corrected.", kind: :success)
        on.close()
      }
    >
      <SowingFields trial={trial} names={names}/>
      <Field
        label="Why is it being corrected?"
        hint="The old entry stays, struck out. The new one keeps its outcome, and is in your name."
        name="reason"
        autocomplete="off"
        required
      />
      <footer>
        <button class="primary">"Save correction"</button>
        <button type="button" on.click={on.close()}>"Cancel"</button>
      </footer>
    </form>
  } else {
    <div class="stack">
      if @names.failure is some(error) { <p>{error.message}</p> }
      <button on.click={on.close()}>"Cancel"</button>
    </div>
  }
}

view SowingFields(trial: ListedTrial, names: List<Text>) {
  sowing = trial.sowing

  <div class="fields">
    <Field
      label="Seeds sown"
      hint={seeds_hint(trial)}
      name="seeds"
      inputmode="numeric"
      value="{sowing.seeds}"
      required
    />
    <Field label="Sown on" name="sown_on" type="date" value="{sowing.sown_on}" required/>
  </div>
  <div class="field">
    <label>
      "Pretreatment"
      <select name="pretreatment" value={sowing.pretreatment}>
        for name in names key name { <option value={name}>{name}</option> }
      </select>
    </label>
  </div>
  <Field label="Note" name="note" value={sowing.note} autocomplete="off"/>
}

fn seeds_hint(trial: ListedTrial) -> Str {
  if trial.is_recounted {
    "The packet has been recounted since, so this changes the seeds received."
  } else {
    "Only the difference is drawn, or goes back."
  }
}
