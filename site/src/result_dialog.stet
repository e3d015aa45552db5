// The dialog in which someone says how a test turned out, or corrects that.
import calls { Seen }
import locale
import widgets/dialog
import widgets/tabs
import widgets/toasts
import ../../src/batch_record { ListedTrial }
import ../../src/trials
import ./correction_form { CorrectionForm }
import ./layout { Field }
import ./wording

table Ending | label: Str           | button: Str       | done: Str {
  counted    | "Counted"            | "Save result"     | "The result has been saved."
  spoiled    | "Spoiled"            | "Mark as spoiled" | "The test has been marked as spoiled."
  mistaken   | "Entered by mistake" | "Strike out"      | "The test has been struck out."
}

type Choice = end(Ending) | correct

fn choices(trial: ListedTrial) -> List<Choice> {
  results: List<Choice> = [:end(:counted), :end(:spoiled)]
  if trial.may_correct_or_strike_out { results + [:correct, :end(:mistaken)] } else { results }
}

// `trial` is as it was when the dialog opened, so the server refuses if it has changed since.
pub view ResultDialog(species: Str, trial: ListedTrial, on.close) {
  var choice = Choice.end(:counted)
  sowing = trial.sowing

  <dialog.AlertDialog aria-label="How did it go?" on.close={on.close()}>
    <div class="stack">
      <hgroup>
        <h2>"How did it go?"</h2>
        <p>
          <span class="species">{species}</span>
          " · {sowing.pretreatment} · {wording.seeds(sowing.seeds)} sown on {locale.date(sowing.sown_on)}"
        </p>
      </hgroup>
      <tabs.Tabs
        id="endings"
        aria-label="Outcome"
        items={choices(trial)}
        selected={@choice}
        on.select={@choice = value}
      >
        view label(tab) {
          if tab is :end(ending) { {ending.label} } else { "Fix details" }
        }
      </tabs.Tabs>
      <tabs.Panel id="endings">
        match @choice {
          :end(ending) => <EndingForm
            key={ending}
            trial={trial}
            ending={ending}
            on.close={on.close()}
          />
          :correct => <CorrectionForm trial={trial} on.close={on.close()}/>
        }
      </tabs.Panel>
    </div>
  </dialog.AlertDialog>
}

view EndingForm(trial: ListedTrial, ending: Ending, on.close) {
  <form
    on.submit={
      // allow(unchecked-edit): No refresh changes `trial`.
      seen = Seen.of(trial.progress)
      match ending {
        :counted => await Server.trials.count(seen, form)
        :spoiled => await Server.trials.spoil(seen, form)
        :mistaken => await Server.trials.strike_out(seen, form)
      }

      toasts.show(ending.done, kind: :success)
      on.close()
    }
  >
    match ending {
      :counted => <Field
        label="Sprouted"
        hint="Out of {trial.sowing.seeds.with_commas()}."
        name="sprouted"
        inputmode="numeric"
        value={if trial.progress.outcome is :counted(sprouted) { "{sprouted}" } else { "" }}
        required
        autofocus
      />
      :spoiled => <Field
        label="What happened?"
        hint="Mould, say, or a dish that dried out. The seeds stay used, but the test is no evidence."
        name="reason"
        required
      />
      :mistaken => {
        <p>
          "This is for a test that never happened. If it was sown, but a detail is wrong, choose Fix details instead."
        </p>
        <Field label="What was the mistake?" hint={striking_hint(trial)} name="reason" required/>
      }
    }
    <footer>
      <button class={if ending is :mistaken { "danger" } else { "primary" }}>
        {ending.button}
      </button>
      <button type="button" on.click={on.close()}>"Cancel"</button>
    </footer>
  </form>
}

fn striking_hint(trial: ListedTrial) -> Str {
  if trial.is_recounted {
    "The packet has been recounted since, so no seeds go back, and this can't be undone."
  } else {
    "Its seeds go back to the batch, and this can't be undone."
  }
}
